// Proves that two documents which look alike to an audience are rendered alike. It follows the two
// runs of `render` side by side.

part of audiences

// Whether two lists have paired values masked in the same places, and otherwise read alike.
spec fn in_step(a: [Withheld], b: [Withheld], pairs: [(Value, Value)], audience: Audience) -> Bool {
  a.size == b.size and every i in 0..a.size { are_twins(a[i], b[i], pairs, audience) }
}

spec fn are_twins(a: Withheld, b: Withheld, pairs: [(Value, Value)], audience: Audience) -> Bool {
  a.message == b.message
    and a.found_in == b.found_in
    and a.value.category == b.value.category
    and if a.fate is :masked(x) and b.fate is :masked(y) {
      x.category == y.category
        and x.noun == y.noun
        and audience.treatment(a.value.category) is :mask | :mask_as(_)
        and pairs.has((a.value, b.value))
    } else {
      a.fate == b.fate
    }
}

proof fn same_numbers(
  a: [Withheld],
  b: [Withheld],
  a_sought: [Value],
  b_sought: [Value],
  pairs: [(Value, Value)],
  audience: Audience,
) {
  require are_interchangeable(pairs, a_sought, b_sought, audience), in_step(a, b, pairs, audience)
  require is_numbered(a), is_numbered(b)
  claim read_alike(a, b)
  claim every noun: Text { count_in(a, noun) == count_in(b, noun) }
  claim every (x, y) in pairs {
    if audience.treatment(x.category) is :mask | :mask_as(_) {
      every noun: Noun? { number_in(a, x, noun) == number_in(b, y, noun) }
    }
  }

  if a.size > 0 {
    last = a.size - 1
    same_numbers(a[..last], b[..last], a_sought, b_sought, pairs, audience)
    prove are_twins(a[last], b[last], pairs, audience)
  }
}

// Two values in the same place get the same entries, and so print the same.
proof fn same_entries(
  a: [Withheld],
  b: [Withheld],
  start: Int,
  x: Step,
  y: Step,
  a_sought: [Value],
  b_sought: [Value],
  pairs: [(Value, Value)],
  audience: Audience,
  message: Size,
) {
  require 0 <= start <= a.size, start <= b.size, in_step(a[..start], b[..start], pairs, audience)
  require are_interchangeable(pairs, a_sought, b_sought, audience), is_numbered(a), is_numbered(b)
  require shape_of(x) == shape_of(y), are_paired([x], [y], pairs)
  require record_all(a[start..], due_for(x, a_sought, audience), audience),
    record_all(b[start..], due_for(y, b_sought, audience), audience)
  require a[start..].all(entry => entry.message == message),
    b[start..].all(entry => entry.message == message)
  claim in_step(a, b, pairs, audience)
  claim printed_for(x, a[start..], a_sought, audience)
    == printed_for(y, b[start..], b_sought, audience)

  if x is :kept(first) and y is :kept(second) and is_shown(x, audience) {
    prove pairs.has((first, second))
    prove same_but_for_finds(first, second, a_sought, b_sought, pairs)
    prove a.size == b.size
    prove every i in start..a.size { are_twins(a[i], b[i], pairs, audience) }

    same_numbers(a, b, a_sought, b_sought, pairs, audience)
    same_text(first, second, a[start..], b[start..], a_sought, b_sought)
  } else {
    same_numbers(a, b, a_sought, b_sought, pairs, audience)
  }
}

proof fn same_text(
  x: Value,
  y: Value,
  a: [Withheld],
  b: [Withheld],
  a_sought: [Value],
  b_sought: [Value],
) {
  require read_alike(a, b)
  require every i in 0..=a.size { unreplaced(x, a_sought, i) == unreplaced(y, b_sought, i) }
  claim replaced(x, a, a_sought) == replaced(y, b, b_sought)

  if a.size > 0 {
    same_text(x, y, a[..a.size - 1], b[..a.size - 1], a_sought, b_sought)
  }
}

// What one run adds for a value.
proof fn value_step(
  ledger: Ledger,
  steps: [Step],
  sought: Sought,
  audience: Audience,
  message: Size,
  at: Int,
) {
  require 0 <= at < steps.size, is_value(steps[at])
  require Ledger.present_all.given(ledger, steps, sought, audience, message).reaches(at + 1)

  spec before =
    Ledger.present_all.given(ledger, steps, sought, audience, message).after(at).self.withheld
  spec after =
    Ledger.present_all.given(ledger, steps, sought, audience, message).after(at + 1).self.withheld
  claim before.is_prefix_of(after) and is_numbered(after)
  claim after[before.size..].all(entry => entry.message == message)
  claim record_all(after[before.size..], due_for(steps[at], sought.values, audience), audience) by {
    cases steps[at] is :kept(_)
  }
}

proof fn same_spans(
  a: Ledger,
  b: Ledger,
  x: [Step],
  y: [Step],
  a_sought: Sought,
  b_sought: Sought,
  pairs: [(Value, Value)],
  audience: Audience,
  message: Size,
  n: Int,
) {
  require are_interchangeable(pairs, a_sought.values, b_sought.values, audience),
    in_step(a.withheld, b.withheld, pairs, audience),
    same_steps(x, y),
    are_paired(x, y, pairs)
  require 0 <= n <= x.size
  require Ledger.present_all.given(a, x, a_sought, audience, message).reaches(n),
    Ledger.present_all.given(b, y, b_sought, audience, message).reaches(n)
  claim Ledger.present_all.given(a, x, a_sought, audience, message).after(n).spans
      == Ledger.present_all.given(b, y, b_sought, audience, message).after(n).spans
    and in_step(
      Ledger.present_all.given(a, x, a_sought, audience, message).after(n).self.withheld,
      Ledger.present_all.given(b, y, b_sought, audience, message).after(n).self.withheld,
      pairs,
      audience,
    )

  if n > 0 {
    same_spans(a, b, x, y, a_sought, b_sought, pairs, audience, message, n - 1)
    prove shape_of(x[n - 1]) == shape_of(y[n - 1])
    a_before = Ledger.present_all.given(a, x, a_sought, audience, message).after(n - 1).self
    b_before = Ledger.present_all.given(b, y, b_sought, audience, message).after(n - 1).self
    a_after = Ledger.present_all.given(a, x, a_sought, audience, message).after(n).self
    b_after = Ledger.present_all.given(b, y, b_sought, audience, message).after(n).self
    if is_value(x[n - 1]) {
      start = a_before.withheld.size
      value_step(a, x, a_sought, audience, message, n - 1)
      value_step(b, y, b_sought, audience, message, n - 1)
      prove a_before.withheld.is_prefix_of(a_after.withheld)
        and b_before.withheld.is_prefix_of(b_after.withheld)
      same_entries(
        a_after.withheld,
        b_after.withheld,
        start,
        x[n - 1],
        y[n - 1],
        a_sought.values,
        b_sought.values,
        pairs,
        audience,
        message,
      )
    }
  }
}

proof fn same_messages(
  a: [Message],
  b: [Message],
  pairs: [(Value, Value)],
  audience: Audience,
  n: Int,
) {
  require look_alike(a, b, pairs, audience)
  require 0 <= n <= a.size,
    render.given(a, audience).reaches(n),
    render.given(b, audience).reaches(n)
  claim render.given(a, audience).after(n).messages == render.given(b, audience).after(n).messages
    and in_step(
      render.given(a, audience).after(n).ledger.withheld,
      render.given(b, audience).after(n).ledger.withheld,
      pairs,
      audience,
    )

  if n > 0 {
    same_messages(a, b, pairs, audience, n - 1)
    (a_sought, b_sought) = (Sought.new(a, audience), Sought.new(b, audience))
    (a_ledger, b_ledger) =
      (render.given(a, audience).after(n - 1).ledger, render.given(b, audience).after(n - 1).ledger)
    prove select_all(a[n - 1].pieces, audience) returns _
      and select_all(b[n - 1].pieces, audience) returns _
    same_selections(a[n - 1].pieces, b[n - 1].pieces, audience)
    (x, y) = (select_all(a[n - 1].pieces, audience), select_all(b[n - 1].pieces, audience))
    same_pairs(x, y, pairs)
    prove x.filter(is_value) == a[n - 1].choices(audience)
      and y.filter(is_value) == b[n - 1].choices(audience)
    prove are_paired(x, y, pairs)
    prove Ledger.present_all.given(a_ledger, x, a_sought, audience, n - 1).reaches(x.size)
    prove Ledger.present_all.given(b_ledger, y, b_sought, audience, n - 1).reaches(x.size)
    same_spans(a_ledger, b_ledger, x, y, a_sought, b_sought, pairs, audience, n - 1, x.size)
    prove identical(
      render.given(a, audience).after(n).ledger,
      Ledger.present_all.given(a_ledger, x, a_sought, audience, n - 1).after(x.size).self,
    )
    prove identical(
      render.given(b, audience).after(n).ledger,
      Ledger.present_all.given(b_ledger, y, b_sought, audience, n - 1).after(x.size).self,
    )
  }
}

proof fn same_pairs(a: [Step], b: [Step], pairs: [(Value, Value)]) {
  require same_steps(a, b)
  claim a.filter(is_value).size == b.filter(is_value).size
  claim if are_paired(a.filter(is_value), b.filter(is_value), pairs) { are_paired(a, b, pairs) }

  if a.size > 0 { same_pairs(a[..a.size - 1], b[..a.size - 1], pairs) }
}
