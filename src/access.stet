// Who may do what. A server belongs to one organization, whose staff all work on the same history.
// Each role includes those below it, and someone who has only signed up has none.
import error
import json { Json }
import server/verbs
import ./batches { Batch, Stage }

pub const marketer = 1
pub const reviewer = 2
pub const admin = 3

// A handler takes one of these as its caller, or `http.Staff` for an admin.
pub type Marketer = verbs.HasRole<Text, marketer>
pub type Reviewer = verbs.HasRole<Text, reviewer>

// The roles that an admin can give. Admins themselves come from the server's settings.
pub table Role | level: Int {
  no_role      | 0
  marketer     | marketer
  reviewer     | reviewer
}

pub Role is Json

// A change tests its caller's role for itself, so that the store's rules don't depend on how its
// route was declared.
pub fn check_role(role: Int, needed: Int) {
  if role < needed { fail error.forbidden() }
}

// Returns whether this member may move the batch to `stage`.
pub fn may_decide(member_id: Str, role: Int, batch: Batch, stage: Stage) -> Bool {
  is_uploader = member_id == batch.uploaded.member_id
  match stage {
    :accepted | :rejected => role >= reviewer and not is_uploader
    :withdrawn => role >= marketer and is_uploader
    :pending | :replaced => false
  }
}
