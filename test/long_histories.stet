// A check that the built server still previews and exports when a few addresses have a great many
// rows, under the most topics and the longest names.
import exec
import web
import ./built { add_topic, audience_size, import_batch, max_rows, max_topics }

const batch_count = 50

fn topic(row: Int) -> Text { (row % max_topics).zero_pad(200) }

fn main() {
  var server = built.start()
  (mia, ada) = built.team()
  for i in 0..max_topics { add_topic(ada, topic(i)) }
  _ = import_batch(mia, ada, i => "p{i.zero_pad(5)}@example.org,sign_up,all,2023")

  // One address has a million rows that nobody has reviewed.
  for _ in 0..batch_count {
    _ = built.upload(mia, i => "bo@example.org,sign_up,{topic(i)},2024")
  }

  if audience_size(mia, topic(0)) != max_rows { panic("pending rows changed the audience") }

  // Another has a million that are accepted.
  for _ in 0..batch_count {
    _ = import_batch(mia, ada, i => "cy@example.org,sign_up,{topic(i)},2024")
  }

  if audience_size(mia, topic(0)) != max_rows + 1 { panic("the audience is wrong") }
  _ = mia.request("/addresses/cy@example.org", web.Request {})

  // A correction weighs all of those too.
  mistaken = built.upload(mia, _ => "cy@example.org,sign_up,all,2024")
  _ = built.review(ada, mistaken)
  mended = built.upload(mia, i => "cy@example.org,sign_up,{topic(i)},2024", mistaken)
  if built.review(ada, mended).topics.size != 1 { panic("the correction's preview is wrong") }

  // The first 600 members of one audience have left every topic beneath it.
  for batch in 0..30 {
    _ = import_batch(mia, ada, i => {
      person = (batch * max_rows + i) / max_topics
      "p{person.zero_pad(5)}@example.org,opt_out,{topic(i)},2024"
    })
  }

  if audience_size(mia, "all") != max_rows { panic("exceptions changed the audience") }
  _ = exec.stop(server, :kill, 0s)
}
