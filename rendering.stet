// Renders a document for one audience, and keeps the list of what was withheld.

part of audiences

// A document as one audience sees it.
pub data Version {
  // The text of each of the document's messages, which is empty if nothing is left of it.
  messages: List<Text>,
  // An entry for each place where a value wasn't shown, in the document's order.
  withheld: List<Withheld>,
}

// Returns the messages that have any text, each on a line of its own.
pub fn Version.text(self) -> Text { @messages.filter(text => not text.is_empty()).join("\n") }

// `message` is an index into the document. Printing an entry never prints the value's characters,
// which only `value.expose()` returns. If the value was replaced in outside text, `found_in` is
// that text's category.
pub data Withheld { message: Size, value: Value, fate: Fate, found_in: Category? = none }

// What became of a withheld value. One that's `removed_with_clause` would have been shown, masked
// or generalized, but its clause depended on another value that was omitted.
pub type Fate = masked(StandIn) | generalized(Text) | omitted | removed_with_clause

pub Withheld is Shown {
  fn text(self) -> Text {
    outcome = match @fate {
      :masked(stand_in) => "masked as {stand_in}"
      :generalized(phrase) => "generalized to {phrase}"
      :omitted => "omitted"
      :removed_with_clause => "removed with its clause"
    }

    place = if @found_in is some(outside) { ", found in {outside.name}" } else { "" }
    "{@value.category.name}: {outcome}{place}"
  }
}

// Renders a document, which is any list of messages that should share their stand-ins.
pub fn render(document: [Message], audience: Audience) -> Version {
  // The characters of a value are never even asked for unless the audience may see them.
  claim before values.Value.expose(value) { audience.treatment(value.category) is :show }

  // Selection never passes on a value that's omitted.
  claim before Ledger.present(_, value, _, _, _) { not audience.omits(value.category) }

  // The list has every value that the policy doesn't show, once for each place where it stands.
  claim unshown(listed_values(result.withheld), audience) == unshown(all_values(document), audience)

  // Two masked values have the same stand-in exactly when they're equal.
  claim every a in result.withheld {
    every b in result.withheld {
      if a.fate is :masked(a_name) and b.fate is :masked(b_name) {
        (a_name == b_name) == a.value.is_same_as(b.value)
      }
    }
  }

  // They also read alike exactly then, even if their categories have the same noun.
  claim every a in result.withheld {
    every b in result.withheld {
      if a.fate is :masked(a_name) and b.fate is :masked(b_name) {
        (spelled(a_name) == spelled(b_name)) == a.value.is_same_as(b.value)
      }
    }
  }

  // Each noun's stand-ins count from 1, in the list's order.
  claim is_numbered(result.withheld)

  // Each entry has its own message's index, and the fate that the policy and the clauses give it.
  // There's one for each find too, in reading order among the others.
  claim result.messages.size == document.size
  claim every entry in result.withheld { entry.message < document.size }
  claim every index, message in document {
    is_account_of(
      entries_for(result.withheld, index),
      message.choices(audience),
      sought_in(document, audience),
      audience,
    )
  }

  // A message's finished text has the values that are shown in it, and the stand-ins and phrases of
  // its entries, each whole and all in order. Outside text has its finds replaced, and no other
  // change.
  claim every index, message in document {
    tokens.has_in_order(
      result.messages[index],
      printed(
        message.choices(audience),
        entries_for(result.withheld, index),
        sought_in(document, audience),
        audience,
      ),
    )
  }

  sought = Sought.new(document, audience)
  var ledger = Ledger { stand_ins: values.StandIns.new(), withheld: [] }, messages = List<Text>()
  for index, message in document {
    invariant unshown(listed_values(ledger.withheld), audience)
      == unshown(all_values(document[..index]), audience)

    // The claims above hold for the messages that are done.
    invariant messages.size == index
    invariant every entry in ledger.withheld { entry.message < index }
    invariant have_their_nouns(ledger.withheld, audience)

    // Each of them has its own entries.
    invariant every i in 0..index {
      is_account_of(
        entries_for(ledger.withheld, i),
        document[i].choices(audience),
        sought.values,
        audience,
      )
    }

    // Its text has all that those and its shown values print.
    invariant every i in 0..index {
      tokens.has_in_order(
        messages[i],
        printed(
          document[i].choices(audience),
          entries_for(ledger.withheld, i),
          sought.values,
          audience,
        ),
      )
    }

    spec earlier = ledger.withheld
    spans = ledger.present_all(select_all(message.pieces, audience), sought, audience, index)
    spec added = ledger.withheld[earlier.size..]
    spec parts = printed(message.choices(audience), added, sought.values, audience)
    spec fixed = spans.flat_map(tokens.fixed_in_span)

    // The new entries are all this message's, and it had none before.
    prove ledger.withheld == earlier + added
    prove entries_for(earlier, index).is_empty()
    prove entries_for(added, index) == added
    prove entries_for(ledger.withheld, index) == added
    prove every i in 0..index { entries_for(ledger.withheld, i) == entries_for(earlier, i) } by {
      prove entries_for(added, i).is_empty()
    }

    proof more_nouns(earlier, added, message.choices(audience), sought.values, audience)

    messages.push(punctuation.mend(spans))
    proof fewer_parts(messages[index], fixed, parts)
  }

  proof one_stand_in_each(ledger, audience)
  Version { messages, withheld: ledger.withheld }
}

// Changing the values that an audience doesn't see changes nothing in its version, as long as the
// masked ones that were equal stay equal, and the others stay different, and outside text has its
// finds in the same places.
pub proof fn withheld_values_leave_no_trace(
  a: [Message],
  b: [Message],
  pairs: [(Value, Value)],
  audience: Audience,
) {
  require look_alike(a, b, pairs, audience)
  claim if render(a, audience) returns first and render(b, audience) returns second {
    first.messages == second.messages and read_alike(first.withheld, second.withheld)
  } by {
    // Both runs get through every message.
    prove render.given(a, audience).reaches(a.size) by { unfold render }
    prove render.given(b, audience).reaches(a.size) by { unfold render }
    same_messages(a, b, pairs, audience, a.size)
    same_numbers(
      render(a, audience).withheld,
      render(b, audience).withheld,
      sought_in(a, audience),
      sought_in(b, audience),
      pairs,
      audience,
    )
  }
}

// Wherever a value that the policy withholds stands in outside text, with or without the blanks at
// its ends, the rest of it is inside a find. So none of that is in the parts that `render` prints
// unreplaced.
pub proof fn withheld_values_are_replaced(
  document: [Message],
  audience: Audience,
  outside: Value,
  secret: Value,
  start: Int,
) {
  spec needle = values.trimmed(secret.expose())

  require all_values(document).has(outside), is_shown_outside_text(outside, audience)
  require known_in(document).has(secret), audience.treatment(secret.category) is not :show
  require not secret.expose().is_blank(), search.stands_at(needle, outside.expose(), start)

  spec sought = sought_in(document, audience)
  spec end = start + needle.size
  claim search.covers(finds_in(outside, sought), start, end)
  claim every count in 0..=finds_in(outside, sought).size {
    unreplaced_range(outside, sought, count).1 <= start
      or end <= unreplaced_range(outside, sought, count).0
  }

  prove sought.has(secret)
  prove values.texts_of(sought).has(needle.bytes)
  search.finds_are_right(outside.expose(), values.texts_of(sought))
}

// Giving, changing or dropping a noun changes nothing in which values are kept and shown, which
// wording is left, or what outside text is searched for.
pub proof fn nouns_change_no_selection(document: [Message], a: Audience, b: Audience) {
  require same_but_for_nouns(a, b)
  claim every message in document {
    every piece in message.pieces {
      choices(piece, a) == choices(piece, b) and outline(piece, a) == outline(piece, b)
    }
  } by {
    choices_ignore_nouns(piece, a, b)
    outline_ignores_nouns(piece, a, b)
  }

  claim every choice: Step { is_shown(choice, a) == is_shown(choice, b) }
  claim sought_in(document, a) == sought_in(document, b)

  search_ignores_nouns(document, a, b)
}

// Stand-ins with different nouns or numbers are spelled differently, even if a noun ends in a
// number.
pub proof fn stand_ins_read_differently(a: StandIn, b: StandIn) {
  claim (spelled(a) == spelled(b)) == (noun_of(a) == noun_of(b) and a.number == b.number)

  (a_digits, b_digits) = (signed_decimal(a.number), signed_decimal(b.number))
  if spelled(a) == spelled(b) {
    // A number has no space in it, so the last space is in the same place in both.
    prove not a_digits.has(' ') and not b_digits.has(' ')
  }
}

// What a version has withheld so far, and the stand-ins that it has given out.
type Ledger { stand_ins: values.StandIns, withheld: List<Withheld> }
  claim every entry in @withheld {
    if entry.fate is :masked(stand_in) { @stand_ins.has_given(entry.value, stand_in) }
  }
  claim is_numbered(@withheld) and has_counted(@stand_ins, @withheld)

spec fn has_counted(stand_ins: values.StandIns, entries: [Withheld]) -> Bool {
  opaque

  (every noun: Text { stand_ins.count_of(noun) == count_in(entries, noun) })
    and every value: Value {
      every noun: Noun? {
        stand_ins.number_of(value, noun) == number_in(entries, value, noun)
      }
    }
}

fn Ledger.present_all(
  edit self,
  take steps: List<Step>,
  sought: Sought,
  audience: Audience,
  message: Size,
) -> List<Span> {
  spec start = (old @withheld).size
  claim unshown(listed_values(@withheld), audience)
    == unshown(listed_values(old @withheld), audience)
      + unshown(steps.flat_map(step_value), audience)
  claim (old @withheld).is_prefix_of(@withheld)
  claim every entry in @withheld[start..] { entry.message == message }
  claim is_account_of(@withheld[start..], steps.filter(is_value), sought.values, audience)
  claim is_among(
    printed(steps.filter(is_value), @withheld[start..], sought.values, audience),
    result.flat_map(tokens.fixed_in_span),
  )

  var spans = List<Span>()
  for at, step in take steps {
    spec done = (old steps)[..at]

    invariant unshown(listed_values(@withheld), audience)
      == unshown(listed_values(old @withheld), audience)
        + unshown(done.flat_map(step_value), audience)
    invariant (old @withheld).is_prefix_of(@withheld)
    invariant every entry in @withheld[start..] { entry.message == message }
    invariant is_account_of(@withheld[start..], done.filter(is_value), sought.values, audience)
    invariant is_among(
      printed(done.filter(is_value), @withheld[start..], sought.values, audience),
      spans.flat_map(tokens.fixed_in_span),
    )

    spec earlier = @withheld
    spec fixed = spans.flat_map(tokens.fixed_in_span)
    match take step {
      :wording(wording) => spans.push(:wording(wording))
      :verbatim(wording) => spans.push(:value(wording))
      :kept(value) => spans.push(@present(value, sought, audience, message))
      :removed(value) => @record_removal(value, audience, message)
      :gap(gap) => spans.push(:gap(gap))
      :edge(edge) => spans.push(:edge(edge))
      :lost_item(gap) => spans.push(:lost_item(gap))
      :spacing(space) => spans.push(:spacing(space))
      :shield => spans.push(:shield)
    }

    spec added = @withheld[earlier.size..]
    spec choice = (old steps)[at]
    prove @withheld == earlier + added
    prove @withheld[start..] == earlier[start..] + added
    prove every entry in added { entry.message == message }
    prove unshown(listed_values(@withheld), audience)
      == unshown(listed_values(earlier), audience) + unshown(step_value(choice), audience)
    prove (old steps)[..at + 1].flat_map(step_value)
      == done.flat_map(step_value) + step_value(choice)
    prove if is_value(choice) {
      (old steps)[..at + 1].filter(is_value) == done.filter(is_value) + [choice]
        and record_all(added, due_for(choice, sought.values, audience), audience)
        and spans.flat_map(tokens.fixed_in_span)
          == fixed + printed_for(choice, added, sought.values, audience)
    } else {
      (old steps)[..at + 1].filter(is_value) == done.filter(is_value) and @withheld == earlier
    }

    proof one_more_choice(
      done.filter(is_value),
      choice,
      earlier[start..],
      added,
      sought.values,
      audience,
    )
  }

  spans
}

// Returns what the audience sees in a value's place, and records all that it doesn't see.
fn Ledger.present(
  edit self,
  take value: Value,
  sought: Sought,
  audience: Audience,
  message: Size,
) -> Span {
  spec start = (old @withheld).size
  claim (old @withheld).is_prefix_of(@withheld)
  claim unshown(listed_values(@withheld), audience)
    == unshown(listed_values(old @withheld) + [value], audience)
  claim every entry in @withheld[start..] { entry.message == message }
  claim record_all(@withheld[start..], due_for(:kept(value), sought.values, audience), audience)
  claim (result is :stand_in(_)) == (audience.treatment(value.category) is :mask | :mask_as(_))
  claim result is :stand_in(_) | :value(_)
  claim tokens.fixed_in_span(result)
    == printed_for(:kept(value), @withheld[start..], sought.values, audience)

  if audience.treatment(value.category) is :show {
    if not value.is_outside_text() { return :value(value.expose()) }
    return :value(@replace_finds(value, sought, audience, message))
  }

  fate = @withhold(value, none, audience, message)
  match fate {
    :masked(_) => :stand_in(substitute(fate))
    :generalized(phrase) => :value(phrase)
    :omitted | :removed_with_clause => never
  }
}

// Returns outside text with each find replaced.
fn Ledger.replace_finds(
  edit self,
  outside: Value,
  sought: Sought,
  audience: Audience,
  message: Size,
) -> Text {
  spec start = (old @withheld).size
  spec due = due_in(outside, sought.values)
  require outside.is_outside_text()
  claim (old @withheld).is_prefix_of(@withheld)
    and listed_values(@withheld) == listed_values(old @withheld)
  claim every entry in @withheld[start..] { entry.message == message }
  claim record_all(@withheld[start..], due, audience)
  claim result.bytes == replaced(outside, @withheld[start..], sought.values)

  text = outside.expose()
  finds = sought.searcher.find_all(text)
  var shown = "", done = 0
  for at, find in finds {
    invariant (old @withheld).is_prefix_of(@withheld)
      and listed_values(@withheld) == listed_values(old @withheld)
    invariant every entry in @withheld[start..] { entry.message == message }
    invariant record_all(@withheld[start..], due[..at], audience)
    invariant done == if at == 0 { 0 } else { finds[at - 1].end }
    invariant shown.bytes + unreplaced(outside, sought.values, at)
      == replaced(outside, @withheld[start..], sought.values)

    fate = @withhold(sought.values[find.needle], outside.category, audience, message)

    // There's nothing between two finds that overlap.
    if done < find.start { shown.add(text[done..find.start]) }
    shown.add("[{substitute(fate)}]")
    done = find.end
  }

  shown + text[done..]
}

// Records a value that the policy doesn't show, and returns the fate that the policy gives it.
fn Ledger.withhold(
  edit self,
  take value: Value,
  found_in: Category?,
  audience: Audience,
  message: Size,
) -> Fate {
  fate: Fate = match audience.treatment(value.category) {
    :mask => :masked(@stand_ins.assign(value))
    :mask_as(noun) => :masked(@stand_ins.assign(value, noun))
    :generalize(usual_phrase) => :generalized(value.description else usual_phrase)
    :omit => :omitted
    :show => never
  }

  @withheld.push(Withheld { message, value, fate, found_in })
  fate
}

// The words for a withheld value. An omitted one gets its word only in outside text.
fn substitute(fate: Fate) -> Text {
  claim result.bytes == words_for(fate)

  match fate {
    :masked(stand_in) => "{stand_in}"
    :generalized(phrase) => phrase
    :omitted | :removed_with_clause => "omitted"
  }
}

fn Ledger.record_removal(edit self, take value: Value, audience: Audience, message: Size) {
  fate: Fate = if audience.omits(value.category) { :omitted } else { :removed_with_clause }
  @withheld.push(Withheld { message, value, fate })
}
