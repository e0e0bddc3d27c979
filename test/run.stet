// A check of the built server, for what a simulation can't show: real sockets and files, and the
// largest batches under the most topics.
import exec
import unix
import web
import ./built { add_topic, audience_size, import_batch, max_rows, max_topics }

const batch_count = 20

fn main() {
  var server = built.start()
  (mia, ada) = built.team()
  add_topic(ada, "news")
  for i in 1..max_topics { add_topic(ada, "news.{i}") }
  full = ada.send("/topics", web.Request { method: "POST", body: :json(`{"topic":"shop"}`) })
  if full.status() != some(409) { panic("there's no limit on topics") }

  for batch in 0..batch_count {
    preview = import_batch(mia, ada, i => "p{batch}-{i}@example.org,sign_up,news,2024-03")
    if preview.topics.size != max_topics
        or preview.topics.any(it => it.become_reachable != max_rows) {
      panic("the preview is wrong")
    }
  }

  _ = import_batch(mia, ada, i => "p0-{i}@example.org,opt_out,news.1,")

  // It's all really on the disk.
  _ = exec.stop(server, :kill, 0s)
  server = built.start()
  if audience_size(mia, "news.1") != (batch_count - 1) * max_rows { panic("the audience is wrong") }

  // This download looks at every address, and has nothing to send on the way.
  if audience_size(mia, "all") != 0 { panic("nobody signed up for everything") }

  // On Windows, :term is a kill.
  stopped = exec.stop(server, :term, 10s)
  if stopped is not :exited(0) and Process.system() is not :windows {
    panic("the server didn't stop cleanly")
  }
}
