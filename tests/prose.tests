// Generates well-punctuated prose with omissions in it, and compares what's left, mark for mark,
// with a model. The model never mends anything. It finds the words that are left, and writes a
// separator only between two of them, and brackets or a full stop only around or after some.

import audiences { Message, clause, list, untagged }
import ./helpers { account, general, rendered, shown, x }

// These go from the weakest to the strongest.
table Separator | written: Str {
  space         | " "
  comma         | ", "
  dash          | " — "
  colon         | ": "
  semicolon     | "; "
}

table Wrapper | open: Str | close: Str {
  round       | "("       | ")"
  square      | "["       | "]"
  angle       | "<"       | ">"
  straight    | "\""      | "\""
  single      | "'"       | "'"
  curly       | "“"       | "”"
  german      | "„"       | "“"
  guillemets  | "»"       | "«"
}

table Stop | written: Str {
  period   | "."
  question | "?"
  both     | "?!"
}

type Term =
  | word
  | shown
  | masked
  | general
  | omitted
  | omitted_with_signs
  | wrapped(Wrapper, Phrase)
  | clause(Phrase)
  | list(List<Phrase>)

// How a term is joined to what comes before it. Each but the first puts a separator in a clause.
type Link = plain(Separator) | in_clause(Separator) | aside(Separator)

data Phrase { first: Term, rest: List<(Link, Term)> }
data Sentence { phrase: Phrase, stop: Stop, is_clause: Bool }
data Line { has_bullet: Bool, first: Sentence, rest: List<Sentence> }

// What the model makes of some prose: the `message` to render, and the words and separators that
// aren't in a lost clause. It `has_omitted` a value or a list if that takes the clause around it.
data Prose { message: Message, left: List<Left> = [], has_omitted: Bool = false }
type Left = words(Text) | separator(Separator)

fn Prose.add(edit self, take more: Prose) {
  @message.add(more.message)
  @left.append(more.left)
  if more.has_omitted { @has_omitted = true }
}

// Of the separators between two words, the strongest is written.
fn Prose.text(self) -> Text {
  var text = "", strongest = Separator.space
  for left in @left {
    match left {
      :separator(separator) => if Int(separator) > Int(strongest) { strongest = separator }
      :words(words) => {
        text.add(if text.is_empty() { words } else { strongest.written + words })
        strongest = :space
      }
    }
  }

  text
}

fn words(take message: Message, text: Str) -> Prose { Prose { message, left: [:words(text)] } }

fn separator(which: Separator) -> Prose {
  Prose { message: untagged(which.written), left: [:separator(which)] }
}

fn joined(take parts: List<Prose>) -> Prose {
  var all = Prose { message: "" }
  for part in take parts { all.add(part) }
  all
}

fn in_clause(take body: Prose) -> Prose {
  Prose { message: clause(body.message), left: if body.has_omitted { [] } else { body.left } }
}

fn between(open: Str, take body: Prose, close: Str) -> Prose {
  text = body.text()
  Prose {
    message: "{untagged(open)}{body.message}{untagged(close)}",
    left: if text.is_empty() { [] } else { [:words("{open}{text}{close}")] },
    has_omitted: body.has_omitted,
  }
}

// Each item is finished by itself, so none of its separators meets one of the list's.
fn listed(items: [Prose]) -> Prose {
  kept = items.filter(item => not item.has_omitted and not item.text().is_empty())
  var left = List<Left>()
  for at, item in kept {
    if at > 0 {
      left.push(if at == kept.size - 1 { :words("and") } else { :separator(:comma) })
    }

    left.push(:words(item.text()))
  }

  Prose { message: list(items.map(item => item.message)), left, has_omitted: kept.is_empty() }
}

fn Term.prose(self) -> Prose {
  match self {
    :word => words("word", "word")
    :shown => words("{shown.tag("value")}", "value")
    :masked => words("{account.tag("secret")}", "account 1")
    :general => words("{general.tag("secret")}", "something")
    :omitted => Prose { message: "{x}", has_omitted: true }
    :omitted_with_signs => Prose { message: "@{x}'s", has_omitted: true }
    :wrapped(wrapper, phrase) => between(wrapper.open, phrase.prose(), wrapper.close)
    :clause(phrase) => in_clause(phrase.prose())
    :list(items) => listed(items.map(item => item.prose()))
  }
}

fn Phrase.prose(self) -> Prose {
  var all = @first.prose()
  for (link, term) in @rest {
    all.add(match link {
      :plain(mark) => joined([separator(mark), term.prose()])
      :in_clause(mark) => in_clause(joined([separator(mark), term.prose()]))
      :aside(mark) => {
        aside = in_clause(joined([separator(mark), term.prose(), separator(mark)]))
        joined([aside, Term.word.prose()])
      }
    })
  }

  all
}

fn Line.prose(self) -> Prose {
  var all = Prose { message: "" }
  for at, sentence in [@first] + @rest {
    whole = between("", sentence.phrase.prose(), sentence.stop.written)
    if at > 0 { all.add(separator(:space)) }
    all.add(if sentence.is_clause { in_clause(whole) } else { whole })
  }

  between(if @has_bullet { "  - " } else { "" }, all, "")
}

// capitals.tests says which letters should be in upper case.
fn expect_as_modeled(lines: [Line]) {
  var message = untagged("Start."), expected = "start."
  for line in lines {
    prose = line.prose()
    message.add("\n{prose.message}")
    if not prose.text().is_empty() { expected.add("\n{prose.text()}") }
  }

  expect rendered(message).lower_ascii() == expected
}

test "what's left of well-punctuated prose has the model's punctuation" (lines: List<Line>) {
  expect_as_modeled(lines)
}

fn alone(take term: Term) -> Phrase { Phrase { first: term, rest: [] } }

fn expect_sentence_as_modeled(take phrase: Phrase) {
  first = Sentence { phrase, stop: :period, is_clause: false }
  expect_as_modeled([Line { has_bullet: false, first, rest: [] }])
}

// Random phrases seldom have a certain pair of marks around a gap, so this tries them all.
test "every link between two small terms is mended as in the model, inside any brackets or quotes" {
  (outer, inner) = (each(Wrapper.all), each(Wrapper.all))
  terms: List<Term> = [
    :word,
    :shown,
    :omitted,
    :omitted_with_signs,
    :clause(alone(:omitted)),
    :list([alone(:omitted), alone(:wrapped(inner, alone(:word)))]),
    :wrapped(inner, alone(:word)),
    :wrapped(inner, alone(:omitted)),
  ]

  links: List<Link> = Separator.all.flat_map(mark => [:plain(mark), :in_clause(mark), :aside(mark)])
  for first in terms {
    for second in terms {
      for link in links {
        pair = Phrase { first, rest: [(link, second)] }
        expect_sentence_as_modeled(Phrase { first: :wrapped(outer, pair), rest: [(link, first)] })
      }
    }
  }
}

test "a gap at either edge of an item is mended as in the model, in any place in a list" {
  (mark, wrapper) = (each(Separator.all), each(Wrapper.all))
  lost = Term.clause(alone(:omitted))
  var items: List<Phrase> = [alone(:word)]
  for gap in [lost, Term.wrapped(wrapper, alone(lost))] {
    items.push(Phrase { first: gap, rest: [(:plain(mark), :word)] })
    items.push(Phrase { first: :word, rest: [(:plain(mark), gap)] })
  }

  for a in items {
    for b in items {
      for c in items {
        rest: List<(Link, Term)> = [(:plain(:space), :list([a, b, c])), (:plain(:space), :word)]
        expect_sentence_as_modeled(Phrase { first: :word, rest })
      }
    }
  }
}

test "brackets or quotes that open right after a lost clause are mended as in the model" {
  (outer, inner) = (each(Wrapper.all), each(Wrapper.all))

  // Nothing tells the second quote of `"{label}"{x}""` from one that closes the first.
  if inner.open == outer.close { return }

  label = Prose { message: clause("{x}=") }
  terms: List<Term> = [
    :word,
    :shown,
    :omitted,
    :clause(alone(:omitted)),
    :wrapped(:round, alone(:word)),
  ]
  for first in terms {
    for second in terms {
      pair = Phrase { first, rest: [(:plain(:comma), second)] }
      labeled = joined([label, Term.wrapped(inner, pair).prose()])
      for body in [labeled, between(outer.open, labeled, outer.close)] {
        whole = between("", joined([Term.word.prose(), separator(:space), body]), "")
        expect rendered("{whole.message}{clause(" on {x}")}.") == "{whole.text()}."
      }
    }
  }
}
