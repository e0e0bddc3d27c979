// A check that the built server takes the largest lists whose cells are the slowest to read.
import exec
import web
import ./built { max_rows }

const max_bytes = (16 << 20) - 100

fn upload(marketer: web.Client, rows: Str) {
  file = "address,action,topic,when,note,tag\n{rows}"
  _ = marketer.post("/batches?source=shop", :bytes("text/csv", file))
}

fn main() {
  var server = built.start()
  (mia, ada) = built.team()
  built.add_topic(ada, "news")

  // The row has a second action and topic, so each line of its note is tried as an address.
  for line in [",\n", "@\n", "i{"é\u{307}".repeat(250)}@x.org\n"] {
    upload(mia, "a@x.org,sign_up,news,,\"all\n{line.repeat(max_bytes / line.size)}\",opt_out")
  }

  dotted = "i\u{323}{"\u{307}".repeat(390)}"
  upload(mia, List.filled_by(max_rows, i => "{dotted}{i}@x.org,sign_up,news,,,").join("\n"))
  _ = exec.stop(server, :kill, 0s)
}
