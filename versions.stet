// What rendering returns: an audience's text, and the list of what was withheld from it.

part of audiences

// A document as one audience sees it.
pub data Version {
  // The text of each of the document's messages, which is empty if nothing is left of it.
  messages: List<Text>,
  // An entry for each place where a value wasn't shown, in the document's order.
  withheld: List<Withheld>,
}

// Returns the messages that have any text, each on a line of its own.
pub fn Version.text(self) -> Text { @messages.filter(text => not text.is_empty()).join("\n") }

// `message` is an index into the document. Printing an entry never prints the value's characters,
// which only `value.expose()` returns. If the value was replaced in outside text, `found_in` is
// that text's category.
pub data Withheld { message: Size, value: Value, fate: Fate, found_in: Category? = none }

// What became of a withheld value. One that's `removed_with_clause` would have been shown, masked
// or generalized, but its clause depended on another value that was omitted.
pub type Fate = masked(StandIn) | generalized(Text) | omitted | removed_with_clause

pub Withheld is Shown {
  fn text(self) -> Text {
    outcome = match @fate {
      :masked(stand_in) => "masked as {stand_in}"
      :generalized(phrase) => "generalized to {phrase}"
      :omitted => "omitted"
      :removed_with_clause => "removed with its clause"
    }

    place = if @found_in is some(outside) { ", found in {outside.name}" } else { "" }
    "{@value.category.name}: {outcome}{place}"
  }
}
