// Proves that two documents which look alike to an audience are rendered alike. It follows the two
// runs of `render` side by side.

part of audiences

// Whether two ledgers have given each pair the same number, and will number a new pair alike.
spec fn in_step(a: Ledger, b: Ledger, pairs: [(Value, Value)], audience: Audience) -> Bool {
  (every category: Category {
    a.stand_ins.count_of(category) == b.stand_ins.count_of(category)
  })
    and (every (x, y) in pairs {
      if audience.treatment(x.category) is :mask {
        a.stand_ins.number_of(x) == b.stand_ins.number_of(y)
      }
    })
    and read_alike(a.withheld, b.withheld)
}

proof fn same_spans(
  a: Ledger,
  b: Ledger,
  x: [Step],
  y: [Step],
  a_sought: Sought,
  b_sought: Sought,
  pairs: [(Value, Value)],
  audience: Audience,
  message: Size,
  n: Int,
) {
  require are_interchangeable(pairs, audience),
    in_step(a, b, pairs, audience),
    same_steps(x, y),
    are_paired(x, y, pairs)
  require 0 <= n <= x.size
  require Ledger.present_all.given(a, x, a_sought, audience, message).reaches(n),
    Ledger.present_all.given(b, y, b_sought, audience, message).reaches(n)
  claim Ledger.present_all.given(a, x, a_sought, audience, message).after(n).spans
      == Ledger.present_all.given(b, y, b_sought, audience, message).after(n).spans
    and in_step(
      Ledger.present_all.given(a, x, a_sought, audience, message).after(n).self,
      Ledger.present_all.given(b, y, b_sought, audience, message).after(n).self,
      pairs,
      audience,
    )

  if n > 0 {
    same_spans(a, b, x, y, a_sought, b_sought, pairs, audience, message, n - 1)
    prove blank(x[n - 1]) == blank(y[n - 1])
  }
}

proof fn same_messages(
  a: [Message],
  b: [Message],
  pairs: [(Value, Value)],
  audience: Audience,
  n: Int,
) {
  require look_alike(a, b, pairs, audience)
  require 0 <= n <= a.size,
    render.given(a, audience).reaches(n),
    render.given(b, audience).reaches(n)
  claim render.given(a, audience).after(n).messages == render.given(b, audience).after(n).messages
    and in_step(
      render.given(a, audience).after(n).ledger,
      render.given(b, audience).after(n).ledger,
      pairs,
      audience,
    )

  if n > 0 {
    same_messages(a, b, pairs, audience, n - 1)
    (a_sought, b_sought) = (Sought.new(a, audience), Sought.new(b, audience))
    (a_ledger, b_ledger) =
      (render.given(a, audience).after(n - 1).ledger, render.given(b, audience).after(n - 1).ledger)
    prove select_all(a[n - 1].pieces, audience) returns _
      and select_all(b[n - 1].pieces, audience) returns _
    same_selections(a[n - 1].pieces, b[n - 1].pieces, audience)
    (x, y) = (select_all(a[n - 1].pieces, audience), select_all(b[n - 1].pieces, audience))
    same_pairs(x, y, pairs)
    prove x.filter(is_value) == a[n - 1].choices(audience)
      and y.filter(is_value) == b[n - 1].choices(audience)
    prove are_paired(x, y, pairs)
    prove Ledger.present_all.given(a_ledger, x, a_sought, audience, n - 1).reaches(x.size)
    prove Ledger.present_all.given(b_ledger, y, b_sought, audience, n - 1).reaches(x.size)
    same_spans(a_ledger, b_ledger, x, y, a_sought, b_sought, pairs, audience, n - 1, x.size)
    prove identical(
      render.given(a, audience).after(n).ledger,
      Ledger.present_all.given(a_ledger, x, a_sought, audience, n - 1).after(x.size).self,
    )
    prove identical(
      render.given(b, audience).after(n).ledger,
      Ledger.present_all.given(b_ledger, y, b_sought, audience, n - 1).after(x.size).self,
    )
  }
}

proof fn same_pairs(a: [Step], b: [Step], pairs: [(Value, Value)]) {
  require same_steps(a, b)
  claim a.filter(is_value).size == b.filter(is_value).size
  claim if are_paired(a.filter(is_value), b.filter(is_value), pairs) { are_paired(a, b, pairs) }

  if a.size > 0 { same_pairs(a[..a.size - 1], b[..a.size - 1], pairs) }
}
