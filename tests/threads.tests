// Outside texts can name one another, as the replies of a mail thread do.

// The package is imported by its path, since `Value.named` is internal.
import ../audiences { Audience, Category, Message, Value, clause, render }
import ./helpers { omitted, reader, rendered, shown }

const ann = omitted.tag("Ann Lee")

// How many other values are stored in this one.
fn held_by(value: Value) -> Int { value.named().sum(name => 1 + held_by(name)) }

// Each reply names all the earlier ones, and the first few name Ann too.
fn thread(naming_ann: Int) -> List<Value> {
  var replies = List<Value>()
  for n in 0..200 {
    naming = List.filled(if n < naming_ann { 1 } else { 0 }, ann) + replies
    replies.push(shown.tag("Reply {n} to Ann Lee").as_outside_text(naming))

    // If the replies grow too fast, this stops the test before it runs out of memory.
    expect held_by(replies[n]) == n + 1
  }

  replies
}

test "a thread of 200 replies is rendered" {
  document: List<Message> = thread(200).map(reply => "{reply}")
  version = render(document, reader())
  expect version.messages == List.filled_by(200, n => "Reply {n} to [omitted]")
  expect version.withheld.size == 200
}

test "a thread's last reply is searched for a name that only the first one gave" {
  expect rendered("{thread(1)[199]}") == "Reply 199 to [omitted]"
}

// There are few of each, so that values often tie. Two kinds are masked, and one is generalized.
type Kind = account | card | host
type Id = Int where 0 <= it <= 2

// A value that's marked once for each list in `markings`, which picks earlier values to name.
data Draft { kind: Kind, text: Id, description: Id?, markings: List<List<u8>> }

fn Draft.plain(self) -> Value {
  value = Category(@kind.name).tag("{@text}")
  if @description is some(id) { value.described_as("host of type {id}") } else { value }
}

// The drafts that this one names, at any depth, in the order in which they're first met.
fn visit(drafts: [Draft], at: Int, edit met: List<Int>) {
  if at == 0 { return }
  for pick in drafts[at].markings.flat_map(picks => picks) {
    named = Int(pick) % at
    if met.has(named) { continue }
    met.push(named)
    visit(drafts, named, edit met)
  }
}

test "outside text holds each value once, and is searched as if its clause depended on them all" (
  drafts: List<Draft>,
) {
  audience = Audience("reader", [
    (shown, :show),
    (Category("account"), :mask),
    (Category("card"), :mask),
    (Category("host"), :generalize("a host")),
  ])

  var made = List<Value>()
  for at, draft in drafts {
    var value = draft.plain(), met: List<Int> = [at]
    for picks in draft.markings {
      if at > 0 {
        value = value.as_outside_text(picks.map(pick => made[Int(pick) % at]))
      }
    }

    visit(drafts, at, edit met)
    nested = shown.tag("0 1 2").as_outside_text([value])
    direct = clause("{shown.tag("0 1 2").as_outside_text()}", met.map(i => drafts[i].plain()))
    expect render(["{nested}"], audience).text() == render(["{direct}"], audience).text()

    different = Set.of(met.map(i => (drafts[i].kind, drafts[i].text, drafts[i].description)))
    expect held_by(nested) == different.size
    made.push(value)
  }
}
