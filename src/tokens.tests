fn kinds(wording: Str) -> Text {
  split([:wording(wording)])[0].tokens.map(token => "{token.kind}").join(" ")
}

test "punctuation is told from words" {
  expect kinds("Well, no (never)?!") == "word pause word opening word closing stop"
  expect kinds("a - b — c") == "word pause word pause word"
  expect kinds("文件“甲”不存在。") == "word opening word closing word stop"
}

test "marks inside a word belong to it" {
  for word in [
    ".env", "3.5", "https://example.com/?q", "don't", "std::io", "-5", "re-run", "<", ">",
  ] {
    expect kinds("see {word} now") == "word word word"
  }
}

test "a quote opens or closes by where it stands" {
  expect kinds(`say "hi," ok`) == "word opening word pause closing word"
  expect kinds(`key="'a'".`) == "word opening opening word closing closing stop"
  expect kinds("„nein“.") == "opening word closing stop"
}

test "a value is one token, whatever is in it" {
  lines = split([:wording("a\r\n "), :value("b, c.\nd")])
  expect lines.size == 2 and lines[1].line_break == "\r\n"
  expect lines[1].tokens == [Token { space: " ", kind: :value, text: "b, c.\nd" }]
}

test "a digit never runs into a stand-in" {
  expect join(split([:stand_in("account 1"), :wording("2")])) == "account 1 2"
  gap: Span = :gap(Gap { of: :value })
  expect join(split([:stand_in("account 1"), :value(""), gap, :value("2")])) == "account 1 2"
  expect join(split([:stand_in("account 1"), :wording("/2")])) == "account 1/2"

  digit = each("２", "٢", "२")
  expect join(split([:stand_in("account 1"), :value(digit)])) == "account 1 {digit}"
}

const alphabet = " \t\r\n,.:-\"'“(<>)a1é".char_list()

test "joining undoes splitting" (picks: List<u8>, value: Text, tail: Text) {
  wording = Text.from_chars(picks.map(pick => alphabet[Int(pick) % alphabet.size]))
  spans: List<Span> = [:wording(wording), :value(value), :wording(wording), :wording(tail)]
  expect join(split(spans)) == wording + value + wording + tail
}
