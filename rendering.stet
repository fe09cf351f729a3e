// Renders a document for one audience. This is the package's main path.

part of audiences

// Renders a document, which is any list of messages that should share their stand-ins. Each
// message has its parts selected, its values presented and its punctuation mended.
pub fn render(document: [Message], audience: Audience) -> Version {
  // The characters of a value are never even asked for unless the audience may see them.
  claim before values.Value.expose(value) { audience.treatment(value.category) is :show }

  // Selection never passes on a value that's omitted.
  claim before Ledger.present(_, value, _, _, _) { not audience.omits(value.category) }

  // The list has every value that the policy doesn't show, once for each place where it stands.
  claim unshown(listed_values(result.withheld), audience) == unshown(all_values(document), audience)

  // Two masked values have the same stand-in exactly when they're equal.
  claim every a in result.withheld {
    every b in result.withheld {
      if a.fate is :masked(a_name) and b.fate is :masked(b_name) {
        (a_name == b_name) == a.value.is_same_as(b.value)
      }
    }
  }

  // They also read alike exactly then, even if their categories have the same noun.
  claim every a in result.withheld {
    every b in result.withheld {
      if a.fate is :masked(a_name) and b.fate is :masked(b_name) {
        (spelled(a_name) == spelled(b_name)) == a.value.is_same_as(b.value)
      }
    }
  }

  // Each noun's stand-ins count from 1, in the list's order.
  claim is_numbered(result.withheld)

  // Each entry has its own message's index, and the fate that the policy and the clauses give it.
  // There's one for each find too, in reading order among the others.
  claim result.messages.size == document.size
  claim every entry in result.withheld { entry.message < document.size }
  claim every index, message in document {
    is_account_of(
      entries_for(result.withheld, index),
      message.choices(audience),
      sought_in(document, audience),
      audience,
    )
  }

  // A message's finished text has the values that are shown in it, and the stand-ins and phrases of
  // its entries, each whole and all in order. Outside text has its finds replaced, and no other
  // change.
  claim every index, message in document {
    tokens.has_in_order(
      result.messages[index],
      printed(
        message.choices(audience),
        entries_for(result.withheld, index),
        sought_in(document, audience),
        audience,
      ),
    )
  }

  sought = Sought.new(document, audience)
  var ledger = Ledger { stand_ins: values.StandIns.new(), withheld: [] }, messages = List<Text>()
  for index, message in document {
    invariant is_rendered_so_far(document, messages, ledger.withheld, audience)

    spec earlier = ledger.withheld
    steps = select_all(message.pieces, audience)
    spans = ledger.present_all(steps, sought, audience, index)
    spec fixed = spans.flat_map(tokens.fixed_in_span)
    text = punctuation.mend(spans)
    proof one_more_message(document, messages, earlier, ledger.withheld, fixed, text, audience)
    messages.push(text)
  }

  proof one_stand_in_each(ledger, audience)
  Version { messages, withheld: ledger.withheld }
}
