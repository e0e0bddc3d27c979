// Sample values, for the tests that build a State by hand.
import ./batches { Batch, Correction, Signature }
import ./lists
import ./timing

pub fn signed_by(member_id: Str) -> Signature {
  Signature { member_id, name: member_id, at: Moment.epoch() }
}

pub const batch_by_mia = Batch {
  source: "shop",
  zone: "UTC",
  sign_ups: 0,
  opt_outs: 1,
  uploaded: signed_by("mia"),
}

pub fn correction_of(id: Str) -> Batch {
  Batch { ..batch_by_mia, correction: Correction { replaces: id, reason: "slip" } }
}

pub const anns_opt_out = lists.Row {
  line: 2,
  address: "ann@x.org",
  action: :opt_out,
  topic: "news",
  when: timing.undated,
}
