// How every list is paged. A cursor is one page's `next`, which a client sends back as `from`.
import codec
import error
import server/http
import server/store
import ./state { State }

pub type PageSize = Int where 1 <= it <= 1_000

const default_limit = 100

// Each kind of cursor has its query, and in both an empty `from` asks for the first page. They're
// apart because clients can tell: only RowPaging refuses an empty `from` that's sent twice.
pub data RowPaging is http.Query { from: Text = "", limit: PageSize = default_limit }
pub data AddressPaging is http.Query { from: Text? = none, limit: PageSize = default_limit }

const not_a_next: Literal = "must be an earlier page's next"

// Lists of a table's rows, which go by the store's own cursors

// Returns a page of a table's rows. A row that `to_item` gives an item for must never be removed.
pub fn page<K: store.SavedKey + Equal, V: Copy + Owned, Item: Owned>(
  rows: store.Iter<K, V>,
  paging: RowPaging,
  to_item: fn(K, V) -> Item?,
) -> store.Page<Item> {
  from = error.check_field("from", if_readable(rows, paging.from), not_a_next)
  rows.page(from, paging.limit, to_item)
}

// Returns `from` if the store can read it. The store doesn't say, and just starts again at a cursor
// that it can't. But one that it can is past the first row.
fn if_readable<K: store.SavedKey + Equal, V: Copy + Owned>(
  rows: store.Iter<K, V>,
  from: Str,
) -> Text? {
  if from == "" or first_key(rows, from) != first_key(rows, "") { from } else { none }
}

fn first_key<K: store.SavedKey, V: Copy + Owned>(rows: store.Iter<K, V>, from: Str) -> List<K> {
  rows.page(from, 1, (key, _) => some(key)).items
}

// Lists of addresses, which are an audience and a preview's list

// A place in a list of addresses. It's only good at its revision, so that one export or preview
// never mixes two histories. An export could otherwise keep someone whose opt-out was accepted
// halfway through, and a reviewer could accept a change that no page showed.
data Cursor { revision: Int, after: Text }

// Returns a page's `next`, given the last address that the page covers.
pub fn next(state: State, after: Str) -> Text {
  claim if state.revision >= 0 {
    decode(result) == some(Cursor { revision: state.revision, after })
  }

  Cursor { revision: state.revision, after }.encode()
}

// Returns the address that a page starts after, or none for the first page.
pub fn resume(state: State, from: Str?) -> Text? {
  // It's taken just if it was made at this revision.
  claim succeeds
    == if from is some(encoded) { decode(encoded)?.revision == some(state.revision) } else { true }
  claim if succeeds {
    match from {
      none => result is none
      some(encoded) => decode(encoded) is some(cursor)
        and cursor.revision == state.revision
        and result == some(cursor.after)
    }
  }

  encoded = try from
  cursor = error.check_field("from", decode(encoded), not_a_next)
  state.check_revision(cursor.revision)
  cursor.after
}

fn Cursor.encode(self) -> Text { "{@revision}-{codec.hex(@after)}" }

fn decode(encoded: Str) -> Cursor? {
  (revision, after) = encoded.cut('-')
  Cursor { revision: try revision.to_int(), after: try (try codec.from_hex(try after)).utf8() }
}
