import ./samples { anns_opt_out, batch_by_mia }

// What an earlier version saved an address as, and what it is now.
table Spelling | saved: Str              | plain: Str {
  plain_i      | "iris@x.org"            | "iris@x.org"
  capital      | "İris@x.org"            | "iris@x.org"
  both         | "i\u{307}rİs@x.org"     | "iris@x.org"
  dotless      | "ırİs@x.org"            | "ıris@x.org"
  accent_above | "İ\u{301}@x.org"        | "í@x.org"
  accent_below | "\u{1ecb}\u{307}@x.org" | "\u{1ecb}@x.org"
  other_letter | "iż@x.org"              | "iż@x.org"
}

fn State.add_spelled(edit self, id: Str, spellings: [Spelling], as_written: fn(Spelling) -> Text) {
  @add_batch(id, batch_by_mia, List.filled_by(spellings.size, i => {
    lists.Row { ..anns_opt_out, line: i + 2, address: as_written(spellings[i]) }
  }))
}

test "respelled rows are stored just as if they had been uploaded today" (
  uploads: List<List<Spelling>>,
) {
  var saved = State(), fresh = State()
  for id, spellings in uploads {
    saved.add_spelled("{id}", spellings, it => it.saved)
    fresh.add_spelled("{id}", spellings, it => it.plain)
  }

  for id in saved.batches_to_respell() { saved.respell(id) }
  expect saved.entries.all().to_list() == fresh.entries.all().to_list()
  expect saved.batches_to_respell().is_empty()
}
