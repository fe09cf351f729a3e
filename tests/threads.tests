// Outside texts can name one another, as the replies of a mail thread do.

import audiences { Message, Value, render }
import ./helpers { omitted, reader, rendered, shown }

const ann = omitted.tag("Ann Lee")

// How many other values are stored in this one.
fn held_by(value: Value) -> Int { value.named().sum(name => 1 + held_by(name)) }

// Each reply names all the earlier ones, and the first few name Ann too.
fn thread(naming_ann: Int) -> List<Value> {
  var replies = List<Value>()
  for n in 0..200 {
    naming = List.filled(if n < naming_ann { 1 } else { 0 }, ann) + replies
    replies.push(shown.tag("Reply {n} to Ann Lee").as_outside_text(naming))

    // If the replies grow too fast, this stops the test before it runs out of memory.
    expect held_by(replies[n]) == n + 1
  }

  replies
}

test "a thread of 200 replies is rendered" {
  document: List<Message> = thread(200).map(reply => "{reply}")
  version = render(document, reader())
  expect version.messages == List.filled_by(200, n => "Reply {n} to [omitted]")
  expect version.withheld.size == 200
}

test "its last reply is searched for a name that only the first one gave" {
  expect rendered("{thread(1)[199]}") == "Reply 199 to [omitted]"
}
