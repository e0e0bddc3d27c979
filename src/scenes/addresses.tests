// Looking up one address: where it stands, on what evidence, and how it may be spelled.
import server/scenarios
import ./steps { accept, audience, history, import_rows, in_utc, problem_lines, upload, with_team }

with scenarios

test "an address's standing is explained for each topic, from accepted batches alone" {
  with_team((mia, rex) => {
    _ = import_rows(
      mia,
      rex,
      "Ann@X.org,sign_up,news,2024-03-20\nann@x.org,sign_up,offers,2024-04",
      in_utc,
    )
    old_tool = import_rows(
      mia,
      rex,
      "bo@x.org,opt_out,all,\nANN@x.org,opt_out,all,2024-03",
      "source=old+tool&zone=UTC",
    )
    _ = upload(mia, "ann@x.org,sign_up,all,2025")

    ann = mia.get("/addresses/Ann@x.org")
    expect ann.text_at("topics.news.status") == "opted_out"
    expect ann.text_at("topics.news.reason")
      == "They left all (2024-03), and their sign-up for news (2024-03-20) isn't certainly later."
    expect ann.text_at("topics.news.opt_out.source") == "old tool"
    expect ann.text_at("topics.news.opt_out.batch") == old_tool
    expect ann.int_at("topics.news.opt_out.line") == 3
    expect ann.text_at("topics.offers.status") == "reachable"
    expect ann.text_at("topics.offers.reason")
      == "They left all (2024-03), and their sign-up for offers (2024-04) is certainly later."

    expect mia.get("/addresses/bo@x.org").text_at("topics.news.reason")
      == "They left all (no date), and no sign-up covers this topic."
    expect mia.get("/addresses/ann@x.org.uk").text_at("topics.offers.status") == "no_consent"
    expect mia.get("/addresses/ann").status() == 400

    first = mia.get("/addresses/ann@x.org/history?limit=1")
    rest = mia.get("/addresses/ann@x.org/history?from={first.text_at("next")}")
    expect first.int_at("history.size") == 2 and rest.int_at("history.size") == 1
    expect rest.text_at("history.0.action") == "opt_out"
  })
}

test "with no opt-out, the reason names the sign-up that covers a topic, or says there's none" {
  with_team(topics: ["news"], (mia, rex) => {
    _ = import_rows(mia, rex, "a@x.org,sign_up,news,2024-03\nb@x.org,sign_up,all,")
    (a, b) = (mia.get("/addresses/a@x.org"), mia.get("/addresses/b@x.org"))
    expect a.text_at("topics.all.reason") == "No sign-up covers this topic."
    expect a.text_at("topics.news.reason")
      == "They signed up for news (2024-03), and no opt-out covers this topic."
    for topic in ["all", "news"] {
      expect b.text_at("topics.{topic}.reason")
        == "They signed up for all (no date), and no opt-out covers this topic."
    }
  })
}

test "of rows that tie, the evidence is the first to be uploaded, whatever its topic" {
  (one, other) = each(("all", "news"), ("news", "all"), ("news", "news"))
  with_team((mia, rex) => {
    rows = [one, other].map(it => "ann@x.org,sign_up,{it},2024\nann@x.org,opt_out,{it},2023")
    first = upload(mia, "bo@x.org,sign_up,all,\n" + rows.join("\n")).text_at("id")
    _ = import_rows(mia, rex, rows[1])
    expect accept(rex, first).status() == 200

    ann = mia.get("/addresses/ann@x.org")
    for (action, line) in [("sign_up", 3), ("opt_out", 4)] {
      expect ann.text_at("topics.news.{action}.batch") == first
      expect ann.int_at("topics.news.{action}.line") == line
    }
  })
}

test "a dotted i is a plain one, and a dotless one isn't" {
  rows = """
    irem@x.org,sign_up,news,2020
    i\u{307}rem@x.org,sign_up,news,2020
    İpek@x.org,sign_up,news,2020
    ırmak@x.org,sign_up,news,2020
    İrem@x.org,opt_out,news,2024
    irmak@x.org,opt_out,news,2024
    """

  with_team(topics: ["news"], (mia, rex) => {
    _ = import_rows(mia, rex, rows, in_utc)
    expect audience(mia, "news") == "ipek@x.org ırmak@x.org"
    expect mia.get("/addresses/%C4%B0rem@x.org/history").text_at("address") == "irem@x.org"
    expect history(mia, "İrem@x.org").map(row => row.line) == [2, 3, 6]
    expect problem_lines(upload(mia, "ann@GMAİL.COM,opt_out,news,")) == [2]
  })
}

test "a final sigma is the same letter as its capital" {
  with_team(topics: ["news"], (mia, rex) => {
    _ = import_rows(mia, rex, "νίκος@x.org,sign_up,all,2020\nΝΊΚΟΣ@x.org,opt_out,news,2024", in_utc)
    expect audience(mia, "news") == "" and audience(mia, "all") == "νίκοσ@x.org"
    expect mia.get("/audiences/all").json_at("audience.0.except") == `["news"]`
  })
}
