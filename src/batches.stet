// A batch is one uploaded list, and what became of it.
import json { Json }

// Who did something, and when. The name is kept as it was then.
pub data Signature { member_id: Text, name: Text, at: Moment }

pub type Source = Text where it.size <= 200 and not it.is_blank(), "must have 1 to 200 bytes"
pub type Reason = Text where it.size <= 200 and not it.is_blank(), "must have 1 to 200 bytes"

// Accepting a correction takes back the sign-ups of the batch that it replaces.
pub data Correction { replaces: Text, reason: Reason }

pub type Stage = pending | accepted | rejected | withdrawn | replaced
pub Stage is Json

// A batch's zone if its upload named none.
pub const no_zone = "unknown"

pub data Batch {
  source: Source,
  zone: Text,  // Its rows were read in this, and each keeps the instants that it was read as.
  sign_ups: Int,
  opt_outs: Int,
  uploaded: Signature,
  stage: Stage = :pending,
  decided: Signature? = none,  // For a replaced batch, this is still who accepted it.
  correction: Correction? = none,
  replaced_by: Text? = none,
}
  where (stage is :pending) == (decided is none)
    and (stage is :replaced) == (replaced_by is not none)
