import ./context

fn lines_of(spans: [Span]) -> List<Line> { context.settle(split(spans)) }

test "a value is one token, whatever is in it" {
  lines = lines_of([:wording("a\r\n "), :value("b, c.\nd")])
  expect lines.size == 2 and lines[1].line_break == "\r\n"
  expect lines[1].tokens == [Token { space: " ", kind: :value, text: "b, c.\nd" }]
}

test "a digit never runs into a stand-in" {
  expect join(lines_of([:stand_in("account 1"), :wording("2")])) == "account 1 2"
  gap: Span = :gap(Gap { of: :value })
  expect join(lines_of([:stand_in("account 1"), :value(""), gap, :value("2")])) == "account 1 2"
  expect join(lines_of([:stand_in("account 1"), :wording("/2")])) == "account 1/2"

  digit = each("２", "٢", "२")
  expect join(lines_of([:stand_in("account 1"), :value(digit)])) == "account 1 {digit}"
}

const alphabet = " \t\r\n,.:-\"'“(<>)a1é".char_list()

test "joining undoes splitting" (picks: List<u8>, value: Text, tail: Text) {
  wording = Text.from_chars(picks.map(pick => alphabet[Int(pick) % alphabet.size]))
  spans: List<Span> = [:wording(wording), :value(value), :wording(wording), :wording(tail)]
  expect join(lines_of(spans)) == wording + value + wording + tail
}
