fn found(text: Str, needles: [Str]) -> List<Text> {
  Searcher.new(needles).find_all(text).map(find => "{find.start}:{needles[find.needle]}")
}

test "a find doesn't split two ASCII letters or two ASCII digits" {
  expect found("Annual ANN user_Ann Ann7 éAnné", ["Ann"]) == ["16:Ann", "20:Ann", "27:Ann"]
  expect found("acct4417 44170 04417 4417x", ["4417"]) == ["4:4417", "21:4417"]
}

test "a find inside a longer one is ignored, but one that overlaps it isn't" {
  needles = ["Ann", "Lee", "Ann Lee", "Lee Road"]
  expect found("Ann Lee Road", needles) == ["0:Ann Lee", "4:Lee Road"]
  expect found("a-a-a", ["a-a"]) == ["0:a-a", "2:a-a"]
}

test "a longer needle that would split a word hides no shorter one" {
  expect found("Ann Leeds, JoAnn Lee", ["Ann", "Lee", "Ann Lee"]) == ["0:Ann", "17:Lee"]
}

// Tries every needle in every place.
fn found_plainly(text: Str, needles: [Str]) -> List<Find> {
  var all = List<Find>()
  for start in 0..text.size {
    for needle, sought in needles {
      end = start + sought.size
      if sought.is_empty() or needles[..needle].has(sought) { continue }
      if text.bytes[start..].starts_with(sought)
          and (not is_in_run(text, start) or escape_ends(text).has(start))
          and not is_in_run(text, end) {
        all.push(Find { start, end, needle })
      }
    }
  }

  all.filter(
    find => not all.any(
      other => other != find and other.start <= find.start and find.end <= other.end
    )
  )
}

fn is_in_run(text: Str, at: Int) -> Bool {
  pair = text.bytes.slice(at - 1, at + 1) else return false
  pair.all(byte => byte is 'a'..='z' | 'A'..='Z') or pair.all(byte => byte is '0'..='9')
}

fn escape_ends(text: Str) -> List<Int> {
  var ends = List<Int>()
  for at in 0..text.size {
    match text.bytes[at..] {
      ['\\', 'b' | 'f' | 'n' | 'r' | 't', ..] => ends.push(at + 2)
      ['\\', 'u', a, b, c, d, ..] if [a, b, c, d].parse_digits(16) is not none => ends.push(at + 6)
      ['%', a, b, ..] if [a, b].parse_digits(16) is not none => ends.push(at + 3)
      else => {}
    }
  }

  ends
}

fn expect_as_found_plainly(text: Str, needles: [Str]) {
  expect Searcher.new(needles).find_all(text) == found_plainly(text, needles)
}

const characters: List<Text> = ["a", "-", "1", "B", "é", "2"]
type Pick = Int where 0 <= it < characters.size

fn spelled(picks: [Pick]) -> Text { picks.map(pick => characters[pick]).join("") }

// A needle is cut from the text so that it's often found, and may then go on differently.
data Cut { start: u8, size: u8, more: Pick? }

test "the finds are those of a plain search" (picks: List<Pick>, cuts: List<Cut>) {
  needles = cuts.map(cut => {
    part = picks[Int(cut.start) % (picks.size + 1)..].first_items(Int(cut.size) % 8)
    spelled(part) + if cut.more is some(pick) { characters[pick] } else { "" }
  })

  expect_as_found_plainly(spelled(picks), needles.map(needle => needle[..]))
}

// Every text of up to three letters, dashes and digits.
fn short_texts() -> List<Text> {
  var texts: List<Text> = [""]
  for at in 0..13 { texts.append(characters[..3].map(last => texts[at] + last)) }
  texts
}

test "any two short needles, and a longer one that has both, are found as by a plain search" {
  (first, second) = (each(short_texts()), each(short_texts()))
  both = "-{first}{second}-"
  for between in ["", "a", "-", "1"] {
    text = "{first}{between}{second}-{first}{second}{between}{first}{first}"
    expect_as_found_plainly(text, [first, both, second])
  }
}

// Escapes, parts of them, and near misses.
const fragments: List<Text> = [
  `\b`,
  `\f`,
  `\n`,
  `\r`,
  `\t`,
  `\u00aF`,
  `\u2020`,
  "%20",
  "%aF",
  `\`,
  `\u`,
  "%",
  `\x`,
  `\N`,
  `\U2020`,
  "%2g",
  "20",
  "aF",
  "n",
  " ",
]

type Fragment = Int where 0 <= it < fragments.size

test "needles are found among escapes as by a plain search, even if they start inside one" (
  picks: List<Fragment>,
  cuts: List<Cut>,
) {
  text = picks.map(pick => fragments[pick]).join("")
  needles = cuts.map(cut => {
    part = text[Int(cut.start) % (text.size + 1)..].first_bytes(Int(cut.size) % 12)
    part + if cut.more is some(pick) { characters[pick] } else { "" }
  })

  expect_as_found_plainly(text, needles.map(needle => needle[..]))
}

test "a needle that nearly matches hides no find after an escape, wherever it starts" {
  before = each(fragments) + each(fragments)
  for needle in ["20", "aF"] {
    text = "{before}{needle} "
    for start in 0..before.size { expect_as_found_plainly(text, ["{text[start..]}!", needle]) }
  }
}
