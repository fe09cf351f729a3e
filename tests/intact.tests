// Whatever the audience gets in a value's place has to come through the mending as it is.

import audiences { Audience, Category, Message, Treatment, Value, clause, list, render, untagged }
import ./helpers { rendered, shown, x }

test "text away from a gap, and a shown value beside one, stay as they are" {
  expect rendered("a ,, ()  b {x} c  ..") == "a ,, ()  b c  .."
  expect rendered("{shown.tag(" (a, ")}{x}{shown.tag(", b) ")}") == " (a, , b) "
  expect rendered("{shown.tag("Acme Inc.")} {x}, and others") == "Acme Inc., and others"
}

// The mending would change each of these beside some gap, if it were wording.
const edges = [
  "", ",", ".", ";", " - ", "(", ")", "()", "\"", "”", " ", "  ", "\n", "\r\n- ", "$", "#", "%",
  "'s",
]

type Source = shown | stand_in | noun | phrase | description

// Returns a value, a policy for it, and what that prints, which starts with `text`.
fn printing(text: Str, source: Source) -> (Message, Audience, Text) {
  category = Category(if source is :stand_in { text } else { "thing" })
  (value, treatment, printed): (Value, Treatment, Text) = match source {
    :shown => (category.tag(text), :show, text)
    :stand_in => (category.tag("secret"), :mask, "{text} 1")
    :noun => (category.tag("secret"), :mask_as(text), "{text} 1")
    :phrase => (category.tag("secret"), :generalize(text), text)
    :description => (category.tag("secret").described_as(text), :generalize("other"), text)
  }

  ("{value}", Audience("reader", [(category, treatment)]), printed)
}

fn gaps() -> List<Message> {
  [
    "{x}",
    " {x} ",
    ", {x}, ",
    "{x}. ",
    "({x}",
    "{x})",
    "\"{x}\"",
    "\n{x}\n",
    clause("On {x}, "),
    "\n{clause("on {x}")}, ",
    " etc. {x}. ",
    list(["Call {x}"]),
  ]
}

test "no gap beside it changes a shown value, a stand-in or a general phrase" {
  edge = each(edges)
  (value, reader, printed) = printing("{edge}kept{edge}", each(Source.all))
  for gap in gaps() {
    document: List<Message> = [
      "{gap}{value}",
      "{value}{gap}",
      "Start{gap}{value}{gap}end",
      list(["{gap}", value, "{gap}{value}"]),
    ]

    for text in render(document, reader).messages { expect text.contains(printed) }
  }
}

test "the wording around outside text is mended as around a shown value with the replaced text" {
  (first, last) = (each(edges), each(edges))
  (plain, reader, _) = printing("{first}[omitted]{last}", :shown)
  outside = Category("thing").tag("{first}4417{last}").as_outside_text([x.category.tag("4417")])
  for gap in gaps() {
    expect render(["{gap}{outside}{gap}.", "Start{gap}{outside}{gap}end"], reader).messages
      == render(["{gap}{plain}{gap}.", "Start{gap}{plain}{gap}end"], reader).messages
  }
}

test "the wording around a noun is mended as around a category's name" {
  text = "{each(edges)}kept{each(edges)}"
  (named, plain_reader, _) = printing(text, :stand_in)
  (renamed, reader, _) = printing(text, :noun)
  for gap in gaps() {
    expect render(["{gap}{renamed}{gap}.", "Start{gap}{renamed}{gap}end"], reader).messages
      == render(["{gap}{named}{gap}.", "Start{gap}{named}{gap}end"], plain_reader).messages
  }
}

type Edge = Int where 0 <= it < edges.size
type Piece = value | value_in_clause | value_in_list | gap(u8) | mark(Edge)

test "a value, stand-in or phrase is printed whole, however many gaps and marks are around it" (
  pieces: List<Piece>,
  first: Edge,
  last: Edge,
  source: Source,
) {
  (value, reader, printed) = printing("{edges[first]}kept{edges[last]}", source)
  all_gaps = gaps()
  var message = untagged("")
  for piece in pieces {
    message.add(match piece {
      :value => value
      :value_in_clause => clause(value)
      :value_in_list => list(["{x}", value])
      :gap(pick) => all_gaps[Int(pick) % all_gaps.size]
      :mark(edge) => untagged(edges[edge])
    })
  }

  expect render([message], reader).text().count(printed)
    == pieces.count(piece => piece is not :gap(_) | :mark(_))
}
