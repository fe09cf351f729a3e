// Decides what an audience sees in each value's place, and records what it doesn't see.

part of audiences

// What a version has withheld so far, and the stand-ins that it has given out.
type Ledger { stand_ins: values.StandIns, withheld: List<Withheld> }
  claim every entry in @withheld {
    if entry.fate is :masked(stand_in) { @stand_ins.has_given(entry.value, stand_in) }
  }
  claim is_numbered(@withheld) and has_counted(@stand_ins, @withheld)

spec fn has_counted(stand_ins: values.StandIns, entries: [Withheld]) -> Bool {
  opaque

  (every noun: Text { stand_ins.count_of(noun) == count_in(entries, noun) })
    and every value: Value {
      every noun: Noun? {
        stand_ins.number_of(value, noun) == number_in(entries, value, noun)
      }
    }
}

fn Ledger.present_all(
  edit self,
  take steps: List<Step>,
  sought: Sought,
  audience: Audience,
  message: Size,
) -> List<Span> {
  spec start = (old @withheld).size
  claim unshown(listed_values(@withheld), audience)
    == unshown(listed_values(old @withheld), audience)
      + unshown(steps.flat_map(step_value), audience)
  claim (old @withheld).is_prefix_of(@withheld)
  claim every entry in @withheld[start..] { entry.message == message }
  claim is_account_of(@withheld[start..], steps.filter(is_value), sought.values, audience)
  claim is_among(
    printed(steps.filter(is_value), @withheld[start..], sought.values, audience),
    result.flat_map(tokens.fixed_in_span),
  )

  var spans = List<Span>()
  for at, step in take steps {
    spec done = (old steps)[..at]

    invariant unshown(listed_values(@withheld), audience)
      == unshown(listed_values(old @withheld), audience)
        + unshown(done.flat_map(step_value), audience)
    invariant (old @withheld).is_prefix_of(@withheld)
    invariant every entry in @withheld[start..] { entry.message == message }
    invariant is_account_of(@withheld[start..], done.filter(is_value), sought.values, audience)
    invariant is_among(
      printed(done.filter(is_value), @withheld[start..], sought.values, audience),
      spans.flat_map(tokens.fixed_in_span),
    )

    spec earlier = @withheld
    spec fixed = spans.flat_map(tokens.fixed_in_span)
    match take step {
      :wording(wording) => spans.push(:wording(wording))
      :verbatim(wording) => spans.push(:value(wording))
      :kept(value) => spans.push(@present(value, sought, audience, message))
      :removed(value) => @record_removal(value, audience, message)
      :gap(gap) => spans.push(:gap(gap))
      :edge(edge) => spans.push(:edge(edge))
      :lost_item(gap) => spans.push(:lost_item(gap))
      :spacing(space) => spans.push(:spacing(space))
      :shield => spans.push(:shield)
    }

    spec added = @withheld[earlier.size..]
    spec choice = (old steps)[at]
    prove @withheld == earlier + added
    prove @withheld[start..] == earlier[start..] + added
    prove every entry in added { entry.message == message }
    prove unshown(listed_values(@withheld), audience)
      == unshown(listed_values(earlier), audience) + unshown(step_value(choice), audience)
    prove (old steps)[..at + 1].flat_map(step_value)
      == done.flat_map(step_value) + step_value(choice)
    prove if is_value(choice) {
      (old steps)[..at + 1].filter(is_value) == done.filter(is_value) + [choice]
        and record_all(added, due_for(choice, sought.values, audience), audience)
        and spans.flat_map(tokens.fixed_in_span)
          == fixed + printed_for(choice, added, sought.values, audience)
    } else {
      (old steps)[..at + 1].filter(is_value) == done.filter(is_value) and @withheld == earlier
    }

    proof one_more_choice(
      done.filter(is_value),
      choice,
      earlier[start..],
      added,
      sought.values,
      audience,
    )
  }

  spans
}

// Returns what the audience sees in a value's place, and records all that it doesn't see.
fn Ledger.present(
  edit self,
  take value: Value,
  sought: Sought,
  audience: Audience,
  message: Size,
) -> Span {
  spec start = (old @withheld).size
  claim (old @withheld).is_prefix_of(@withheld)
  claim unshown(listed_values(@withheld), audience)
    == unshown(listed_values(old @withheld) + [value], audience)
  claim every entry in @withheld[start..] { entry.message == message }
  claim record_all(@withheld[start..], due_for(:kept(value), sought.values, audience), audience)
  claim (result is :stand_in(_)) == (audience.treatment(value.category) is :mask | :mask_as(_))
  claim result is :stand_in(_) | :value(_)
  claim tokens.fixed_in_span(result)
    == printed_for(:kept(value), @withheld[start..], sought.values, audience)

  if audience.treatment(value.category) is :show {
    if not value.is_outside_text() { return :value(value.expose()) }
    return :value(@replace_finds(value, sought, audience, message))
  }

  fate = @withhold(value, none, audience, message)
  match fate {
    :masked(_) => :stand_in(substitute(fate))
    :generalized(phrase) => :value(phrase)
    :omitted | :removed_with_clause => never
  }
}

// Returns outside text with each find replaced.
fn Ledger.replace_finds(
  edit self,
  outside: Value,
  sought: Sought,
  audience: Audience,
  message: Size,
) -> Text {
  spec start = (old @withheld).size
  spec due = due_in(outside, sought.values)
  require outside.is_outside_text()
  claim (old @withheld).is_prefix_of(@withheld)
    and listed_values(@withheld) == listed_values(old @withheld)
  claim every entry in @withheld[start..] { entry.message == message }
  claim record_all(@withheld[start..], due, audience)
  claim result.bytes == replaced(outside, @withheld[start..], sought.values)

  text = outside.expose()
  finds = sought.searcher.find_all(text)
  var shown = "", done = 0
  for at, find in finds {
    invariant (old @withheld).is_prefix_of(@withheld)
      and listed_values(@withheld) == listed_values(old @withheld)
    invariant every entry in @withheld[start..] { entry.message == message }
    invariant record_all(@withheld[start..], due[..at], audience)
    invariant done == if at == 0 { 0 } else { finds[at - 1].end }
    invariant shown.bytes + unreplaced(outside, sought.values, at)
      == replaced(outside, @withheld[start..], sought.values)

    fate = @withhold(sought.values[find.needle], outside.category, audience, message)

    // There's nothing between two finds that overlap.
    if done < find.start { shown.add(text[done..find.start]) }
    shown.add("[{substitute(fate)}]")
    done = find.end
  }

  shown + text[done..]
}

// Records a value that the policy doesn't show, and returns the fate that the policy gives it.
fn Ledger.withhold(
  edit self,
  take value: Value,
  found_in: Category?,
  audience: Audience,
  message: Size,
) -> Fate {
  fate: Fate = match audience.treatment(value.category) {
    :mask => :masked(@stand_ins.assign(value))
    :mask_as(noun) => :masked(@stand_ins.assign(value, noun))
    :generalize(usual_phrase) => :generalized(value.description else usual_phrase)
    :omit => :omitted
    :show => never
  }

  @withheld.push(Withheld { message, value, fate, found_in })
  fate
}

// The words for a withheld value. An omitted one gets its word only in outside text.
fn substitute(fate: Fate) -> Text {
  claim result.bytes == words_for(fate)

  match fate {
    :masked(stand_in) => "{stand_in}"
    :generalized(phrase) => phrase
    :omitted | :removed_with_clause => "omitted"
  }
}

fn Ledger.record_removal(edit self, take value: Value, audience: Audience, message: Size) {
  fate: Fate = if audience.omits(value.category) { :omitted } else { :removed_with_clause }
  @withheld.push(Withheld { message, value, fate })
}
