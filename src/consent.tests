import zone { Zone }

fn said(action: Action, topic: Str, written: Str) -> Statement {
  when = timing.parse(written, Zone.new_utc()) else panic("not a time")
  Statement { action, topic, when, batch: "b", line: 2 }
}

fn summary_of(history: [Statement]) -> Summary {
  var summary = Summary()
  summary.add_all(history)
  summary
}

// Returns those of a few topics about which this history allows contact.
fn open_topics(history: [Statement]) -> Text {
  ["all", "news", "news.arts", "news.sport", "news.sport.golf", "shop"]
    .filter(topic => summary_of(history).weigh(topic).status is :reachable)
    .join(" ")
}

test "silence isn't consent" {
  expect Summary().weigh("news") == Verdict { status: :no_consent, sign_up: none, opt_out: none }
}

test "a sign-up opens its topic and those beneath, even with no date" {
  expect open_topics([said(:sign_up, "news.sport", each("", "2024"))])
    == "news.sport news.sport.golf"
}

test "an opt-out stands against a sign-up that may not be later" {
  (joined, left) = each(
    ("2024-02", "2024-03"),
    ("2024-03", "2024-03"),
    ("2024-03-31T23:00:00Z", "2024-03"),
    ("2024-03", "2024-03-01T00:00:00Z"),
    ("2024-03-05T10:00:00Z", "2024-03-05T10:00:00Z"),
    ("", "1999"),
    ("9999", ""),
  )

  expect open_topics([said(:sign_up, "news", joined), said(:opt_out, "news", left)]) == ""
}

test "leaving a broad topic stops every topic beneath it, and no other" {
  history = [
    said(:sign_up, "news.sport.golf", "2023"),
    said(:sign_up, "shop", "2023"),
    said(:opt_out, "news", "2024"),
  ]

  expect open_topics(history) == "shop"
}

test "a later narrow sign-up reopens only its own part of a broad opt-out" {
  history = [
    said(:sign_up, "all", "2022"),
    said(:opt_out, "all", "2023"),
    said(:sign_up, "news.sport", "2024"),
  ]

  expect open_topics(history) == "news.sport news.sport.golf"
}

test "a later broad sign-up overrides a narrow opt-out" {
  history = [said(:opt_out, "news.sport", "2023"), said(:sign_up, "news", "2024")]
  expect open_topics(history) == "news news.arts news.sport news.sport.golf"
}

test "the evidence is the surest sign-up, and the opt-out that may be last" {
  (vague_yes, exact_yes) = (said(:sign_up, "news", "2024"), said(:sign_up, "all", "2024-06-01"))
  (vague_no, exact_no) = (said(:opt_out, "news", "2023"), said(:opt_out, "all", "2023-06-01"))
  expect summary_of([vague_yes, exact_yes, exact_no, vague_no]).weigh("news")
    == Verdict { status: :reachable, sign_up: exact_yes, opt_out: vague_no }
}

test "the narrower topics that someone left are listed until they come back" {
  history = [
    said(:sign_up, "news", "2023"),
    said(:opt_out, "news.sport", "2024"),
    said(:opt_out, "news.sport", ""),
    said(:opt_out, "news.arts", "2022"),
    said(:opt_out, "shop", "2024"),
  ]

  expect summary_of(history).left_beneath("news") == ["news.sport"]
}
