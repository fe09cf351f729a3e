// Compares generated documents with a plain model, which knows which words and values should be
// left and nothing about mending punctuation.

import audiences { Audience, Category, Message, Treatment, Value, clause, list, render, untagged }

// There are few of each, so that values often repeat.
type Kind = user | host | order
type Id = Int where 0 <= it <= 2
type Rule = show | mask | generalize | omit
data Rules { user: Rule, host: Rule, order: Rule, nouns: [Noun?; 3] = [none; 3] }

// What a kind is called if it's masked. It can be another kind's noun or name.
type Noun = user | host | item

type Pick = Int where 0 <= it < marks.size

const marks = [
  " ",
  ", ",
  ". ",
  ": ",
  "; ",
  " (",
  ") ",
  "\"",
  "'",
  "\n",
  "\n- ",
  " — ",
  "?",
  "<",
  ">",
  "",
  "-",
  "\u{a0}",
  "…",
  "。",
  "«",
  "”",
  "【",
  "―",
  "$",
  "#",
  "%",
  "/",
]

// Unlike the other marks, these are worth keeping a list's item for.
const symbols = ["$", "#", "%", "/"]

// What a list can put between its items. It `is_readable` if it has a word or a symbol.
table Separator | written: Str | is_readable: Bool {
  comma         | ", "         | false
  word_and      | " and "      | true
  semicolon     | "; "         | false
  word_or       | ", or "      | true
  slash         | "/"          | true
  space         | " "          | false
  new_line      | "\n"         | false
  empty         | ""           | false
}

data Separators { usual: Separator = :comma, last: Separator = :word_and }

// Outside text, which has the texts of values with marks between them. So it can be, hold or
// overlap any other.
data Outside { kind: Kind, first: Id, more: List<(Joint, Id)>, names: List<Name> }

// A named value can have blank characters at its ends, which aren't sought.
data Name { kind: Kind, id: Id, before: Padding = :nothing, after: Padding = :nothing }

table Padding | written: Str {
  nothing     | ""
  space       | " "
  unusual     | "\u{feff}\u{a0}\r\n"
}

fn Name.text(self) -> Text { "{@before.written}value{@id}{@after.written}" }

table Joint | written: Str {
  space     | " "
  nothing   | ""
  letter    | "x"
  digit     | "0"
  marks     | "'s),\n$"
}

fn Outside.text(self) -> Text {
  "value{@first}" + @more.map(((joint, id)) => "{joint.written}value{id}").join("")
}

type Node =
  | word(Id)
  | mark(Pick)
  | value(Kind, Id)
  | outside(Outside)
  | clause(List<Node>, Kind?)
  | list(List<List<Node>>, Separators)

fn Rules.of(self, kind: Kind) -> Rule {
  match kind {
    :user => @user
    :host => @host
    :order => @order
  }
}

fn Rules.audience(self) -> Audience {
  Audience("reader", Kind.all.map(kind => (Category(kind.name), @treatment(kind))))
}

fn Rules.treatment(self, kind: Kind) -> Treatment {
  match @of(kind) {
    :show => :show
    :mask => if @nouns[Int(kind)] is some(noun) { :mask_as(noun.name) } else { :mask }
    :generalize => :generalize("general0")
    :omit => :omit
  }
}

fn Rules.noun_for(self, kind: Kind) -> Str { @nouns[Int(kind)]?.name else kind.name }

// Builds the real message. The values that the rules don't show get `disguise` added to their text.
// Unless `marks_outside_text`, outside text isn't marked.
fn compose(
  nodes: [Node],
  rules: Rules,
  disguise: Str,
  marks_outside_text: Bool = false,
) -> Message {
  var message = untagged("")
  for node in nodes {
    message.add(match node {
      :word(id) => untagged("word{id}")
      :mark(pick) => untagged(marks[pick])
      :value(kind, id) => "{tagged(kind, id, if rules.of(kind) is :show { "" } else { disguise })}"
      :outside(outside) => {
        extra = if rules.of(outside.kind) is :show { "" } else { disguise }
        value = Category(outside.kind.name).tag("{extra}{outside.text()}{extra}")
        naming = outside.names.map(name => Category(name.kind.name).tag(name.text()))
        "{if marks_outside_text { value.as_outside_text(naming) } else { value }}"
      }
      :clause(body, needed) => {
        depends_on: List<Value> = if needed is some(kind) {
          [tagged(kind, 0, disguise)]
        } else {
          []
        }

        clause(compose(body, rules, disguise, marks_outside_text), depends_on)
      }
      :list(items, separators) => {
        composed = items.map(item => compose(item, rules, disguise, marks_outside_text))
        list(composed, separators.last.written, separators.usual.written)
      }
    })
  }

  message
}

fn tagged(kind: Kind, id: Id, disguise: Str) -> Value {
  Category(kind.name).tag("{disguise}value{id}{disguise}")
}

// `letters` is the expected text of the current `message`, without its spaces and punctuation, and
// `replaced` is exactly what its outside texts become.
type Model {
  rules: Rules,
  known: List<Known>,
  message: Int = 0,
  letters: Text = "",
  replaced: List<Text> = [],
  withheld: List<Text> = [],
  masked: List<(Kind, Text)> = [],
}

fn Model.visit(edit self, nodes: [Node], is_removed: Bool) {
  for node in nodes {
    match node {
      :word(id) => if not is_removed { @letters.add("word{id}") }
      :mark(_) => {}
      :value(kind, id) => @visit_value(kind, "value{id}", is_removed)
      :outside(outside) if @rules.of(outside.kind) is :show and not is_removed =>
        @visit_outside(outside)
      :outside(outside) => @visit_value(outside.kind, outside.text(), is_removed)
      :clause(body, needed) => @visit(body, is_removed or disappears(body, needed, @rules))
      :list(items, separators) => {
        left =
          List.filled_by(items.size, at => at).filter(at => not is_lost_item(items[at], @rules))
        for at, item in items {
          if not is_removed and left.find(at) is some(place) and place > 0 {
            separator = if place == left.size - 1 { separators.last } else { separators.usual }
            @letters.add(letters_of(separator.written))
          }

          @visit(item, is_removed or not left.has(at))
        }
      }
    }
  }
}

fn Model.visit_value(edit self, kind: Kind, text: Str, is_removed: Bool) {
  rule = @rules.of(kind)
  if rule is :omit {
    _ = @withhold(kind, text, "")
  } else if is_removed {
    @withheld.push("{@message} {text} {kind}: removed with its clause")
  } else {
    printed: Text = if rule is :show { text } else { @withhold(kind, text, "") }
    @letters.add(letters_of(printed))
  }
}

// Lists a value, and returns the words for it.
fn Model.withhold(edit self, kind: Kind, text: Str, place: Str) -> Text {
  (fate, words): (Text, Text) = match @rules.of(kind) {
    :show => panic("it isn't withheld")
    :omit => ("", "omitted")
    :generalize => ("generalized to ", "general0")
    :mask => {
      @masked.push_unique((kind, text))
      noun = @rules.noun_for(kind)
      place_in_noun = @masked.filter(seen => @rules.noun_for(seen.0) == noun).find((kind, text))
      ("masked as ", "{noun} {1 + (place_in_noun else panic("it's there"))}")
    }
  }

  @withheld.push("{@message} {text} {kind}: {fate}{words}{place}")
  words
}

// `text` is what's sought, and `padded` is a named value's whole text.
data Known { kind: Kind, text: Text, padded: Text? = none, is_written: Bool = false }

fn known_in(nodes: [Node]) -> List<Known> {
  var all = List<Known>()
  for node in nodes {
    match node {
      :word(_) | :mark(_) => {}
      :value(kind, id) => all.push(Known { kind, text: "value{id}", is_written: true })
      :outside(outside) => {
        all.push(Known { kind: outside.kind, text: outside.text(), is_written: true })
        for name in outside.names {
          all.push(Known { kind: name.kind, text: "value{name.id}", padded: name.text() })
        }
      }
      :clause(body, needed) => {
        all.append(known_in(body))
        if needed is some(kind) { all.push(Known { kind, text: "value0" }) }
      }
      :list(items, _) => for item in items { all.append(known_in(item)) }
    }
  }

  all
}

fn Model.visit_outside(edit self, outside: Outside) {
  text = outside.text()
  var replaced = "", covered = 0
  for at in 0..text.size {
    here =
      @known.filter(value => @rules.of(value.kind) is not :show and stands_at(value.text, text, at))

    // A find that ends no later than an earlier one lies inside it.
    best =
      here.min_by(value => (-value.text.size, -Int(@rules.of(value.kind)), not value.is_written))
    if best is some(value) and at + value.text.size > covered {
      whole = value.padded else value.text
      replaced.add("[{@withhold(value.kind, whole, ", found in {outside.kind}")}]")
      covered = at + value.text.size
    }

    if at >= covered { replaced.add(text[at..at + 1]) }
  }

  @letters.add(letters_of(replaced))
  @replaced.push(replaced)
}

// Every value here starts with a letter and ends with a digit.
fn stands_at(value: Str, text: Str, at: Size) -> Bool {
  text[at..].starts_with(value)
    and text.get(at - 1) is not some('a'..='z')
    and text.get(at + value.size) is not some('0'..='9')
}

fn disappears(body: [Node], needed: Kind?, rules: Rules) -> Bool {
  (needed is some(kind) and rules.of(kind) is :omit)
    or body.any(node => is_omitted(node, rules))
    or body.all(node => is_nothing(node, rules))
}

fn is_omitted(node: Node, rules: Rules) -> Bool {
  (node is :value(kind, _) and rules.of(kind) is :omit)
    or (node is :outside(outside) and rules.of(outside.kind) is :omit)
    or (node is :list(items, _) and items.all(item => is_lost_item(item, rules)))
}

fn is_lost_item(item: [Node], rules: Rules) -> Bool {
  disappears(item, none, rules) or (has_omission(item, rules) and not is_readable(item, rules))
}

fn has_omission(nodes: [Node], rules: Rules) -> Bool {
  nodes.any(
    node => is_omitted(node, rules) or match node {
      :clause(body, needed) =>
        (needed is some(kind) and rules.of(kind) is :omit) or has_omission(body, rules)
      :list(items, _) => items.any(item => has_omission(item, rules))
      else => false
    }
  )
}

// Whether a word, a value or a symbol is left. It may be in one of a list's separators.
fn is_readable(nodes: [Node], rules: Rules) -> Bool {
  nodes.any(node => match node {
    :word(_) => true
    :mark(pick) => symbols.has(marks[pick])
    :value(kind, _) => rules.of(kind) is not :omit
    :outside(outside) => rules.of(outside.kind) is not :omit
    :clause(body, needed) => not disappears(body, needed, rules) and is_readable(body, rules)
    :list(items, separators) => {
      left = items.filter(item => not is_lost_item(item, rules))
      (left.size > 1 and separators.last.is_readable)
        or (left.size > 2 and separators.usual.is_readable)
        or left.any(item => is_readable(item, rules))
    }
  })
}

fn is_nothing(node: Node, rules: Rules) -> Bool {
  (node is :mark(pick) and marks[pick].is_empty())
    or (node is :clause(body, needed) and disappears(body, needed, rules))
}

fn expect_as_modeled(document: [List<Node>], rules: Rules) {
  version = render(
    document.map(nodes => compose(nodes, rules, "", marks_outside_text: true)),
    rules.audience(),
  )
  expect version.messages.size == document.size

  var model = Model { rules, known: document.flat_map(nodes => known_in(nodes)) }
  for message, nodes in document {
    (model.message, model.letters, model.replaced) = (message, "", [])
    model.visit(nodes, false)
    expect letters_of(version.messages[message]) == model.letters
    for text in model.replaced { expect version.messages[message].contains(text) }
  }

  expect version.withheld.map(entry => "{entry.message} {entry.value.expose()} {entry}")
    == model.withheld
}

fn letters_of(text: Str) -> Text {
  text.lower_ascii().bytes.filter(byte => byte.is_letter() or byte.is_digit()).utf8_lossy()
}

test "the words, stand-ins and withheld values are the model's" (
  document: List<List<Node>>,
  rules: Rules,
) {
  expect_as_modeled(document, rules)
}

// Generated documents seldom show outside text and also withhold some, so these have nothing else.
test "outside text is replaced as it is in the model" (
  outside_texts: List<Outside>,
  host: Rule,
  order: Rule,
) {
  expect_as_modeled(outside_texts.map(outside => List.filled(1, Node.outside(outside))), Rules {
    user: :show,
    host,
    order,
  })
}

// Generated documents seldom mask two kinds that have one noun, so this tries every choice of
// nouns.
test "stand-ins are numbered as they are in the model, whichever nouns are shared" {
  choices: [Noun?; 4] = [none, :user, :host, :item]
  nouns = [each(choices), each(choices), each(choices)]
  outside = Outside {
    kind: :user,
    first: 2,
    more: [(:space, 1), (:marks, 0)],
    names: [Name { kind: :order, id: 2 }],
  }

  expect_as_modeled(
    [
      [:value(:host, 0), :clause([:value(:order, 1)], :user), :outside(outside)],
      [:value(:user, 0), :value(:order, 0), :value(:host, 1), :value(:host, 0), :value(:order, 1)],
    ],
    Rules { user: each(Rule.all), host: :mask, order: :mask, nouns },
  )
}

fn usual_list(take items: List<List<Node>>) -> Node { :list(items, Separators {}) }

// Generated documents seldom have an item with just one or two marks left, so this tries them all.
test "a list has separators only between the items that the model keeps" {
  rules = Rules { user: :show, host: :omit, order: :mask }
  (word, hidden) = (Node.word(0), Node.value(:host, 0))
  mark = Node.mark(each(0..marks.size))
  parts: List<Node> = [
    mark,
    word,
    :value(:user, 0),
    :value(:order, 0),
    :clause([], none),
    :clause([word, hidden], none),
    :clause([word], :host),
    :clause([usual_list([])], none),
    :clause([mark, :clause([hidden], none)], none),
    usual_list([[mark], [hidden]]),
    usual_list([[mark], [mark], [hidden]]),
    usual_list([[mark, :clause([hidden], none)]]),
  ]

  for first in parts {
    for second in parts {
      item: List<Node> = [first, second]
      expect_as_modeled(
        [
          [usual_list([[word], item])],
          [usual_list([item, [word]])],
          [:clause([word, usual_list([item, item])], none)],
        ],
        rules,
      )
    }
  }
}

// Here only an inner list's separators can save the item that holds it.
test "a separator counts as a word of its item only if it's printed" {
  separators = Separators { usual: each(Separator.all), last: each(Separator.all) }
  question = Node.mark(marks.find("?") else panic("it's one of the marks"))
  hidden = Node.value(:host, 0)
  for kept in 0..=4 {
    inner = Node.list(List.filled(kept, [question]) + [[hidden]], separators)
    expect_as_modeled(
      [[usual_list([[:word(0)], [inner]])], [:list([[inner], [:word(0)], [inner]], separators)]],
      Rules { user: :show, host: :omit, order: :mask },
    )
  }
}

test "without outside text, a version doesn't change when the withheld values do" (
  document: List<List<Node>>,
  rules: Rules,
  pick: Pick,
  noise: Text,
) {
  plain = render(document.map(nodes => compose(nodes, rules, "")), rules.audience())
  for disguise in [marks[pick], noise[..], "A", "7"] {
    other = render(document.map(nodes => compose(nodes, rules, disguise)), rules.audience())
    expect other.messages == plain.messages
    expect "{other.withheld}" == "{plain.withheld}"
  }
}
