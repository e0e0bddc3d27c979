test "a topic covers itself and everything beneath it" {
  expect covers(each("all", "news", "news.sport"), each("news.sport", "news.sport.golf"))
  expect covers("all", "all")
}

test "a topic doesn't cover its parent, a sibling or a name that only begins like it" {
  expect not covers("news.sport", each("all", "news", "news.arts", "news.sports", "shop.sport"))
}

test "a topic has one spelling" {
  expect Topic.of(each("all", "news", "allotments", "news.all", "a-1.b_2")) is not none
  expect Topic.of(each("", "News", "all.news", "news.", ".news", "a..b", "a b", "a/b")) is none
  expect Topic.of("-news") is none and Topic.of("news.-a") is not none
  expect Topic.of("a".repeat(200)) is not none and Topic.of("a".repeat(201)) is none
}

expect parent("news.sport.golf") == "news.sport"
expect parent("news") == "all"
expect parent("all") is none
