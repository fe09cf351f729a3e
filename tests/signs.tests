import audiences { Message, clause, list, untagged }
import ./helpers { account, general, omitted, rendered, shown, x }

test "a possessive goes with its omitted value" {
  expect rendered("We charged {x}'s card.") == "We charged card."
  expect rendered("We charged {x}’s card.") == "We charged card."
  expect rendered("It's Ann's, not {x}'s.") == "It's Ann's, not."
}

test "a sign goes with its omitted value" {
  expect rendered("Order #{x} was refunded (${x}).") == "Order was refunded."
  expect rendered("The disk is nearly full ({x}%).") == "The disk is nearly full."
  expect rendered("Thanks, @{x}!") == "Thanks!"
  expect rendered("It was refunded ({x}€).") == "It was refunded."
  expect rendered("@{x}, it's done.\n- ₹{x}") == "It's done."
}

test "the letters before a currency symbol stay" {
  expect rendered("Paid US${x} today.") == "Paid US today."
}

test "a mark stays unless it touches an omitted value" {
  expect rendered("#{account.tag("A")}'s fee is ${shown.tag("5")}.") == "#account 1's fee is $5."
  expect rendered("#{general.tag("A")}%") == "#something%"
  expect rendered("Ann{clause(" ({x})")}'s card") == "Ann's card"
  expect rendered("Built with C#{clause(" on {x}")}.") == "Built with C#."
  expect rendered("Ann paid {x} €.") == "Ann paid €."
  expect rendered("Paid {shown.tag("US$")}{x} today.") == "Paid US$ today."
}

test "only one mark goes from each side, and no other symbol" {
  expect rendered("a ##{x}%% b") == "a #% b"
  expect rendered("a %{x}# and +{x}° b") == "a %# and +° b"
}

test "an 's that runs on into a longer word isn't a possessive" {
  expect rendered("a {x}'sé b") == "a 'sé b"
  expect rendered("a {x}'s\u{301} b") == "a 's\u{301} b"
  expect rendered("a {x}'s_id b") == "a 's_id b"
  expect rendered("a {x}'s{untagged("3")} b") == "a 's3 b"
  expect rendered("a {x}'s{shown.tag("ample")} b") == "a 'sample b"
}

test "a list with nothing left takes its marks, but a lost item doesn't" {
  expect rendered("We charged @{list(["{x}", "{x}"])}'s card.") == "We charged card."
  expect rendered("See #{list(["{x}", "5"])}.") == "See #5."
  expect rendered("Use {list(["C#", "{x}"])}{x}.") == "Use C#."
}

test "an item gives up a mark, unless that would strand its separator" {
  expect rendered("See {list(["this", "order #"])}{x}.") == "See this and order."
  expect rendered("Pay in {list(["$", "€"])}{x}.") == "Pay in $ and €."
  expect rendered("Add {x}{list(["'s", "n't"])}.") == "Add 's and n't."
}

// A template has a character for each piece of a message. X is an omitted value, L is a list with
// nothing left, C is a lost clause, and the other capitals are values that the reader gets.
const fragments = [
  "X", "X", "X", "X", "L", "C", "D", "P", "M", "G", "$", "€", "¥", "#", "@", "%", "'s", "’s", "'",
  "s", "+", "é", "7", " ", " ", ", ", ".", "(", ")", "\n",
]

type Fragment = Int where 0 <= it < fragments.size

fn piece(c: Char, secret: Str) -> Message {
  hidden = omitted.tag(secret)
  match c {
    'X' => "{hidden}"
    'L' => list(["{hidden}"])
    'C' => clause("{hidden}")
    'D' => "{shown.tag("$")}"
    'P' => "{shown.tag("'s")}"
    'M' => "{account.tag(secret)}"
    'G' => "{general.tag(secret)}"
    else => untagged("{c}")
  }
}

// The pieces at `in_clauses` get a clause of their own, if it will survive.
fn compose(template: [Char], secret: Str, in_clauses: [Int]) -> Message {
  var message = untagged("")
  for at, c in template {
    is_wrapped = in_clauses.has(at) and c is not 'X' | 'L'
    message.add(if is_wrapped { clause(piece(c, secret)) } else { piece(c, secret) })
  }

  message
}

// Rewrites each omitted value, along with its marks, as a lost clause, which takes no marks.
fn with_marks_inside(template: [Char]) -> List<Char> {
  var taken = Set<Int>()
  for at, c in template {
    if c is not 'X' | 'L' { continue }
    if template[..at] is [.., '$' | '€' | '¥' | '#' | '@'] { taken.add(at - 1) }
    match template[at + 1..] {
      ['$' | '€' | '¥' | '%', ..] => taken.add(at + 1)
      ['\'' | '’', 's', 's' | 'é' | '7' | 'M' | 'G', ..] => {}
      ['\'' | '’', 's', ..] => taken.extend([at + 1, at + 2])
      else => {}
    }
  }

  var rest = List<Char>()
  for at, c in template {
    if not taken.has(at) {
      rest.push(if c is 'X' | 'L' { 'C' } else { c })
    }
  }

  rest
}

fn expect_marks_to_go(template: Str, secret: Str, in_clauses: [Int]) {
  text = rendered(compose(template.char_list(), secret, in_clauses))
  left = with_marks_inside(template.char_list())
  expect text == rendered(compose(left, "secret", []))

  // Both sides above would agree if marks were taken from lost clauses or shown values too.
  expect text.char_list().count(c => c is '$' | '€' | '¥' | '#' | '@' | '%' | '+')
    == left.count(c => c is '$' | '€' | '¥' | '#' | '@' | '%' | '+' | 'D')
  expect text.lower_ascii().count("s") == left.count(c => c is 's' | 'P' | 'G')
}

test "a version reads as if each mark were part of its omitted value, whatever that value is" (
  picks: List<Fragment>,
  secret: Fragment,
  in_clauses: List<Fragment>,
) {
  template = picks.map(pick => fragments[pick]).join("")
  expect_marks_to_go(template, fragments[secret], in_clauses.map(at => Int(at)))
}

test "only an omitted value's own marks go, whatever stands on the two sides of a gap" {
  gap = each("X", "L", "C")
  for a in fragments {
    for b in fragments {
      expect_marks_to_go("a {a}{gap}{b} b", "$'s", [])
      expect_marks_to_go("{gap}{a}{b}", "$'s", [2])
    }
  }
}
