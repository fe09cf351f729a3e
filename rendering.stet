// Renders a document for one audience, and keeps the list of what was withheld.

part of audiences

// A document as one audience sees it.
pub data Version {
  // The text of each of the document's messages, which is empty if nothing is left of it.
  messages: List<Text>,
  // An entry for each place where a value wasn't shown, in the document's order.
  withheld: List<Withheld>,
}

// Returns the messages that have any text, each on a line of its own.
pub fn Version.text(self) -> Text { @messages.filter(text => not text.is_empty()).join("\n") }

// `message` is an index into the document. Printing an entry never prints the value's characters,
// which only `value.expose()` returns.
pub data Withheld { message: Size, value: Value, fate: Fate }

// What became of a withheld value. One that's `removed_with_clause` would have been shown, masked
// or generalized, but its clause depended on another value that was omitted.
pub type Fate = masked(StandIn) | generalized(Text) | omitted | removed_with_clause

pub Withheld is Shown {
  fn text(self) -> Text {
    outcome = match @fate {
      :masked(stand_in) => "masked as {stand_in}"
      :generalized(phrase) => "generalized to {phrase}"
      :omitted => "omitted"
      :removed_with_clause => "removed with its clause"
    }

    "{@value.category.name}: {outcome}"
  }
}

// Renders a document, which is any list of messages that should share their stand-ins.
pub fn render(document: [Message], audience: Audience) -> Version {
  // The characters of a value are never even read unless the audience may see them.
  claim before values.Value.expose(value) { audience.treatment(value.category) is :show }

  // The list has every value that the policy doesn't show, once for each place where it stands.
  claim unshown(values_of(result.withheld), audience) == unshown(all_values(document), audience)

  // Two masked values have the same stand-in exactly when they're equal.
  claim every a in result.withheld {
    every b in result.withheld {
      if a.fate is :masked(a_name) and b.fate is :masked(b_name) {
        (a_name == b_name) == a.value.is_same_as(b.value)
      }
    }
  }

  var ledger = Ledger { stand_ins: values.StandIns.new(), withheld: [] }, messages = List<Text>()
  for index, message in document {
    invariant unshown(values_of(ledger.withheld), audience)
      == unshown(all_values(document[..index]), audience)

    spans = ledger.present_all(select_all(message.pieces, audience), audience, index)
    messages.push(punctuation.mend(signs.remove(spans)))
  }

  Version { messages, withheld: ledger.withheld }
}

// What a version has withheld so far, and the stand-ins that it has given out.
type Ledger { stand_ins: values.StandIns, withheld: List<Withheld> }
  claim every entry in @withheld {
    if entry.fate is :masked(stand_in) { @stand_ins.has_given(entry.value, stand_in) }
  }

fn Ledger.present_all(edit self, steps: [Step], audience: Audience, message: Size) -> List<Span> {
  proved require keeps_nothing_omitted(steps, audience)
  claim unshown(values_of(@withheld), audience)
    == unshown(values_of(old @withheld), audience) + unshown(steps.flat_map(value_of), audience)

  var spans = List<Span>()
  for at, step in steps {
    invariant unshown(values_of(@withheld), audience)
      == unshown(values_of(old @withheld), audience)
        + unshown(steps[..at].flat_map(value_of), audience)

    match step {
      :wording(wording) => spans.push(:wording(wording))
      :verbatim(wording) => spans.push(:value(wording))
      :kept(value) => spans.push(@present(value, audience, message))
      :removed(value) => @record_removal(value, audience, message)
      :gap(gap) => spans.push(:gap(gap))
    }
  }

  spans
}

// Returns what the audience sees in a value's place, and records the value if that's something
// else.
fn Ledger.present(edit self, value: Value, audience: Audience, message: Size) -> Span {
  proved require not audience.omits(value.category)

  match audience.treatment(value.category) {
    :show => :value(value.expose())
    :mask => {
      stand_in = @stand_ins.assign(value)
      @withheld.push(Withheld { message, value, fate: :masked(stand_in) })
      :stand_in("{stand_in}")
    }
    :generalize(usual_phrase) => {
      phrase = value.description else usual_phrase
      @withheld.push(Withheld { message, value, fate: :generalized(phrase) })
      :value(phrase)
    }
    :omit => never
  }
}

fn Ledger.record_removal(edit self, value: Value, audience: Audience, message: Size) {
  fate: Fate = if audience.omits(value.category) { :omitted } else { :removed_with_clause }
  @withheld.push(Withheld { message, value, fate })
}

// The claims above are written in terms of these definitions.

spec fn all_values(document: [Message]) -> [Value] {
  document.flat_map(message => message.pieces.flat_map(values_in))
}

spec fn values_of(withheld: [Withheld]) -> [Value] { withheld.map(entry => entry.value) }

spec fn unshown(all: [Value], audience: Audience) -> [Value] {
  all.filter(value => audience.treatment(value.category) is not :show)
}
