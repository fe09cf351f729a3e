// Tries each mark that the mending knows, so that none can drop out of its lists unnoticed.

import audiences { clause, untagged }
import unicode
import ./helpers { rendered, shown, x }

// From the weakest to the strongest.
const pauses: List<List<Text>> = [
  [",", "，", "、"],
  [" —", " –", " -", " --"],
  [":", "："],
  [";", "；"],
]

test "of any two pauses that meet, the stronger stays, or else the first" {
  for first_rank, firsts in pauses {
    for second_rank, seconds in pauses {
      for first in firsts {
        for second in seconds {
          stronger = if second_rank > first_rank { second } else { first }
          expect rendered("a{untagged(first)} {x}{untagged(second)} b") == "a{stronger} b"
        }
      }
    }
  }
}

test "every stop beats a pause, and goes with its sentence" {
  stop = each(".", "!", "?", "…", "。", "！", "？")
  expect rendered("Failed; {x}{untagged(stop)}") == "Failed{stop}"
  expect rendered("Failed. {x}{untagged(stop)} Retry.") == "Failed. Retry."
}

test "a shown value can end a sentence" {
  error = "Disk full{each(".", "!", "?")}"
  expect rendered("{shown.tag(error)} {clause("Call {x}")}.") == error
}

// Besides these quotes, Unicode says what a bracket is.
const quotes: List<Text> = [
  "\"\"", "''", "``", "“”", "‘’", "„“", "„”", "‚‘", "«»", "»«", "‹›", "›‹",
]

// A closing bracket comes one or two places after its opening one.
fn brackets() -> List<Text> {
  var pairs: List<Text> = ["<>"]
  for code in 0..0xfffe {
    open = Char.of(u32(code)) else continue
    if unicode.category(open) is not :open_punctuation or open is '‚' | '„' { continue }
    after = [1, 2].filter_map(step => Char.of(u32(code + step)))
    if after.first_where(c => unicode.category(c) is :close_punctuation) is some(close) {
      pairs.push("{open}{close}")
    }
  }

  pairs
}

test "every kind of bracket or quote goes when it's emptied, and stays when it isn't" {
  (before, after) = each(("a ", " b"), ("文件", "不"), ("a/", "/b"), ("a=", " b"), ("(a ", ")"))
  pairs = brackets() + quotes
  expect pairs.size > 80
  for pair in pairs {
    [open, close] = pair.char_list().map(c => untagged("{c}")) else panic("it's a pair")
    (start, end) = (untagged(before), untagged(after))
    expect rendered("{start}{open}{x}{close}{end}") == before.trim_end() + after
    expect rendered("{start}{open}{x}, c, {x}{close}{clause(" on {x}")}{end}")
      == rendered("{start}{open}c{close}{end}")
  }
}

test "a bullet goes with its emptied line, but a number stays" {
  bullet = untagged(each("-", "*", "•"))
  expect rendered("a\n{bullet} {x}.\nb") == "a\nb"
  expect rendered("a\n*{x}\n2. {x}\nb") == "a\n*\n2.\nb"
}

test "neither \"e.g.\" nor \"i.e.\" calls for a capital" {
  short = each("e.g.", "i.e.")
  expect rendered("A bank, {untagged(short)} {x}, yours") == "A bank, {short} yours"
}

test "a single quote after a gap doesn't open if it can be an apostrophe or close German quotes" {
  expect rendered("Bo's is „Ann{clause(" {x}")}'s“{clause(" {x}")}. It's ours.")
    == "Bo's is „Ann's“. It's ours."
  expect rendered("Er sagte ‚Nein {x}‘{clause(" zu {x}")}.") == "Er sagte ‚Nein‘."
}

test "marks that aren't punctuation are left alone" {
  expect rendered("Read {x} .env now") == "Read .env now"
  expect rendered("Got, {x} -5") == "Got, -5"
  expect rendered("a < {x} > b") == "a < > b"
  expect rendered("https://{x}/help") == "https:///help"
}

test "the punctuation of other languages is mended too" {
  expect rendered("文件“{x}”不存在，{x}。") == "文件不存在。"
  expect rendered("Le compte « {x} » est clos : {x} !") == "Le compte est clos !"
  expect rendered("Konto „{x}“ fehlt.") == "Konto fehlt."
  expect rendered("‚Nein,‘ {x} sagte er.") == "‚Nein,‘ sagte er."
}
