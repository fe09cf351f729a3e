// Composes messages from wording and tagged values.

part of audiences

// Text that hasn't been rendered for anyone yet. Write a string literal where a Message is
// expected, as in `greeting: Message = "Hello, {name}."`. Its wording is for everyone, and each
// interpolation has to be a Value or another Message, so forgetting to tag something doesn't
// compile.
pub type Message { pieces: List<Piece> }

type Piece = wording(Text) | value(Value) | clause(Clause) | series(Series)

// `depends_on` has the values that the clause needs but doesn't print.
type Clause { pieces: List<Piece>, depends_on: List<Value> }

// Each item is a clause.
type Series { items: List<Piece>, separator: Text, last_separator: Text }

// What a message can interpolate. A type of your own can implement this to tag its own fields.
pub trait Part reads {
  to_message(self) -> Message

  else "Tag it, as in `category.tag(text)`. If everyone may see it, write `untagged(text)`."
}

pub values.Value is Part {
  fn to_message(self) -> Message { Message { pieces: [:value(self)] } }
}

pub Message is Part {
  fn to_message(self) -> Message { self }
}

pub Message is FromLiteral<any record of Part> {
  fn plan(wordings: [Str], _known: [Nothing?]) -> [Str] { wordings }

  fn fill(wordings: [Str], ..holes: Holes) -> Message {
    var message = untagged(wordings[0])
    for hole<F> in Holes {
      message.add(holes[hole].to_message())
      message.add(untagged(wordings[hole.index + 1]))
    }

    message
  }
}

// Makes wording from text that isn't in the source, such as a translation. Everyone sees it.
pub fn untagged(text: Str) -> Message {
  Message { pieces: if text.is_empty() { [] } else { [:wording(text)] } }
}

// Appends to a message, for one that's built in a loop.
pub fn Message.add(edit self, take more: Message) {
  claim @pieces == old @pieces + more.pieces

  @pieces.append(more.pieces)
}

// Makes a clause, which disappears whole if the audience omits one of its values. A clause inside
// it answers for its own values, and can go without taking this one along. `depends_on` names
// values that the clause makes no sense without, though it doesn't print them.
pub fn clause(take body: Message, depends_on: [Value] = []) -> Message {
  // It has all of its body, and depends on every value that was named, and no others.
  claim result.pieces is [:clause(made)]
    and made.pieces == body.pieces
    and made.depends_on == depends_on

  Message { pieces: [:clause(Clause { pieces: body.pieces, depends_on })] }
}

// Joins the items that are left for the audience, as in "a, b and c". Each item is a clause, and
// is also lost if omissions leave it only whitespace and punctuation. A list with no items left
// counts as an omitted value, so it takes the clause around it along.
pub fn list(
  take items: List<Message>,
  last_separator: Str = " and ",
  separator: Str = ", ",
) -> Message {
  claim result.pieces is [:series(made)]
    and made.separator == separator
    and made.last_separator == last_separator
    and made.items.size == items.size
    and every at, item in items {
      made.items[at] is :clause(inner)
        and inner.pieces == item.pieces
        and inner.depends_on.is_empty()
    }

  var clauses = List<Piece>()
  for item in take items { clauses.append(clause(item).pieces) }
  Message { pieces: [:series(Series { items: clauses, separator, last_separator })] }
}
