// What someone writes to explain a waiver, an answer, an acknowledgement or a retraction.
pub type Reason = Text
  where it.size <= 2_000 and not it.is_blank(), "must have 1 to 2,000 bytes, and not be blank"
