// Who may do what. A server belongs to one organization, whose staff all work on the same history.
// Each role includes those below it, and someone who has only signed up has none.
import server/verbs

pub const marketer = 1
pub const reviewer = 2
pub const admin = 3

// A handler takes one of these as its caller.
pub type Marketer = verbs.HasRole<Text, marketer>
pub type Reviewer = verbs.HasRole<Text, reviewer>
pub type Admin = verbs.HasRole<Text, admin>
