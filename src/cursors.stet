// Reads and makes the cursors that lists are paged by, which are a page's `next` and `from`.
import codec
import error
import server/http
import server/store
import ./replies { PageSize }
import ./state { State }

pub data Paging is http.Query { from: Text? = none, limit: PageSize = 100 }

const not_a_next: Literal = "must be an earlier page's next"

// Returns a page of a table's rows. A row that `to_item` gives an item for must never be removed.
pub fn page<K: store.SavedKey + Equal, V: Copy + Owned, Item: Owned>(
  rows: store.Iter<K, V>,
  from: Str,
  limit: Int,
  to_item: fn(K, V) -> Item?,
) -> store.Page<Item> {
  // The store starts again at a cursor that it can't read. One that it can is past the first row.
  if from != "" and first_key(rows, from) == first_key(rows, "") {
    _ = error.check_field<Text>("from", none, not_a_next)
  }

  rows.page(from, limit, to_item)
}

fn first_key<K: store.SavedKey, V: Copy + Owned>(rows: store.Iter<K, V>, from: Str) -> List<K> {
  rows.page(from, 1, (key, _) => some(key)).items
}

// A place in a list of addresses. It's only good at its revision, so that one export or preview
// never mixes two histories. An export could otherwise keep someone whose opt-out was accepted
// halfway through, and a reviewer could accept a change that no page showed.
data Cursor { revision: Int, after: Text }

// Returns a page's `next`, given the last address that the page covers.
pub fn next(state: State, after: Str) -> Text {
  claim if state.revision >= 0 {
    decode(result) == some(Cursor { revision: state.revision, after })
  }

  Cursor { revision: state.revision, after }.encode()
}

// Returns the address that a page starts after, or none for the first page.
pub fn resume(state: State, from: Str?) -> Text? {
  // It's taken just if it was made at this revision.
  claim succeeds
    == if from is some(encoded) { decode(encoded)?.revision == some(state.revision) } else { true }
  claim if succeeds {
    match from {
      none => result is none
      some(encoded) => decode(encoded) is some(cursor)
        and cursor.revision == state.revision
        and result == some(cursor.after)
    }
  }

  encoded = try from
  cursor = error.check_field("from", decode(encoded), not_a_next)
  state.check_revision(cursor.revision)
  cursor.after
}

fn Cursor.encode(self) -> Text { "{@revision}-{codec.hex(@after)}" }

fn decode(encoded: Str) -> Cursor? {
  (revision, after) = encoded.cut('-')
  Cursor { revision: try revision.to_int(), after: try (try codec.from_hex(try after)).utf8() }
}
