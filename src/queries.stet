// The query strings that routes share.
import server/http

type PageSize = Int where 1 <= it <= 200

// `from` is the `next` of the previous page.
pub data Wanted { from: Text = "", limit: PageSize = 50 }
pub Wanted is http.Query

// The revision that the sender of a DELETE saw.
pub data Seen { revision: Int }
pub Seen is http.Query
