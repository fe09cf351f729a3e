fn kinds(wording: Str) -> Text {
  settle(tokens.split([:wording(wording)]))[0].tokens.map(token => "{token.kind}").join(" ")
}

test "punctuation is told from words" {
  expect kinds("Well, no (never)?!") == "word pause word opening word closing stop"
  expect kinds("a - b — c") == "word pause word pause word"
  expect kinds("文件“甲”不存在。") == "word opening word closing word stop"
}

test "marks inside a word belong to it" {
  for word in [
    ".env", "3.5", "https://example.com/?q", "don't", "std::io", "-5", "re-run", "<", ">",
  ] {
    expect kinds("see {word} now") == "word word word"
  }
}

test "a quote opens or closes by where it stands" {
  expect kinds(`say "hi," ok`) == "word opening word pause closing word"
  expect kinds(`key="'a'".`) == "word opening opening word closing closing stop"
  expect kinds("„nein“.") == "opening word closing stop"
}
