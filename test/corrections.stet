// A check that the built server downloads and corrects the largest batch, with the longest
// addresses and topic.
import csv
import exec
import web
import ./built { max_rows }

const topic = "events".pad_end(200, 's')

// A later line has an earlier address, so the order of lines isn't the order that's stored.
fn address(prefix: Str, row: Int) -> Text {
  label = "x".repeat(61)
  "{prefix}{(max_rows - row).zero_pad(61)}@{label}.{label}.{label}.org"
}

fn sign_up(prefix: Str, row: Int) -> Text { "{address(prefix, row)},sign_up,{topic},2024-05" }

fn download(client: web.Client, path: Url) -> List<List<Text>> {
  file = client.request(path, web.Request { max_body: 1 << 28 }).body
  csv.rows(file.utf8_lossy(), ',')[1..]
}

fn main() {
  var server = built.start()
  (mia, ada) = built.team()
  built.add_topic(ada, topic)
  mistaken = built.upload(mia, i => sign_up("old", i))
  _ = built.review(ada, mistaken)

  _ = exec.stop(server, :kill, 0s)
  server = built.start()
  preview = built.review(ada, built.upload(mia, i => sign_up("new", i), mistaken))
  if preview.topics != [built.Total { become_reachable: max_rows, become_unreachable: max_rows }] {
    panic("the preview is wrong")
  }

  members = download(mia, "/audiences/{topic}/csv").map(cells => copy cells[0])
  if members.reversed() != List.filled_by(max_rows, i => address("new", i)) {
    panic("the audience is wrong")
  }

  rows = download(mia, "/batches/{mistaken}/csv").map(cells => cells.join(","))
  if rows != List.filled_by(max_rows, i => "{sign_up("old", i)},{i + 2}") {
    panic("the replaced batch's rows are wrong")
  }

  _ = exec.stop(server, :kill, 0s)
}
