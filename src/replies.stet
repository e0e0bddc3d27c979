// What clients are sent. These aren't the stored types, so that a new field isn't sent by accident.
import json { Json }
import ./batches { Batch, Stage }

pub type PageSize = Int where 1 <= it <= 1_000

pub data BatchReply is Json {
  id: Text,
  source: Text,
  zone: Text,
  sign_ups: Int,
  opt_outs: Int,
  status: Stage,
  uploaded_by: Text,
  uploaded_at: Moment,
  decided_by: Text?,
  decided_at: Moment?,
}

pub fn batch(id: Str, stored: Batch) -> BatchReply {
  BatchReply {
    id,
    source: stored.source,
    zone: stored.zone,
    sign_ups: stored.sign_ups,
    opt_outs: stored.opt_outs,
    status: stored.stage,
    uploaded_by: stored.uploaded.name,
    uploaded_at: stored.uploaded.at,
    decided_by: stored.decided?.name,
    decided_at: stored.decided?.at,
  }
}
