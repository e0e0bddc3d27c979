// A batch is one uploaded list, and what became of it.
import json { Json }

// Who did something, and when. The name is kept as it was then.
pub data Signature { member_id: Text, name: Text, at: Moment }

pub type Source = Text where it.size <= 200 and not it.is_blank(), "must have 1 to 200 bytes"

pub type Stage = pending | accepted | rejected | withdrawn
pub Stage is Json

pub data Batch {
  source: Source,
  zone: Text,  // This is only shown. Each row keeps the instants that it was read as.
  sign_ups: Int,
  opt_outs: Int,
  uploaded: Signature,
  stage: Stage = :pending,
  decided: Signature? = none,
} where (stage is :pending) == (decided is none)
