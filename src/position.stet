// The positions in mission control.
import json { Json }

// Controllers write plans, and the flight director polls and releases them. The others are the
// specialists, who own the operating rules.
pub type Position = controller | director | power | thermal | guidance | payload | comms
pub Position is Json

// Who did something, the position that they held, and when.
pub data Signature { member_id: Text, name: Text, position: Position, at: Moment }
pub Signature is Json
