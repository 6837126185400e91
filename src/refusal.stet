// Why a command wasn't carried out, in words for the player who sent it.
pub data Refusal { reason: Text }

pub fn refuse(reason: Str) -> never { fail Refusal { reason } }
