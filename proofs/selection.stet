// Proves that selection goes by categories alone. Each lemma takes one of its functions, and says
// that it does the same for two pieces that differ only in their values.

part of audiences

// A step with just the category of its value.
spec type StepShape = kept(Category) | removed(Category) | other(Step)

spec fn shape_of(step: Step) -> StepShape {
  match step {
    :kept(value) => :kept(value.category)
    :removed(value) => :removed(value.category)
    else => :other(step)
  }
}

spec fn same_steps(a: [Step], b: [Step]) -> Bool { a.map(shape_of) == b.map(shape_of) }

proof fn same_joined(a: [Step], b: [Step], more_a: [Step], more_b: [Step]) {
  require same_steps(a, b), same_steps(more_a, more_b)
  claim same_steps(a + more_a, b + more_b)
}

proof fn same_parts(a: Piece, b: Piece) {
  require same_shape(a, b)
  claim parts_in(a) == parts_in(b)

  if a is :clause(x) and b is :clause(y) { all_same_parts(x.pieces, y.pieces) }

  // A list's items go the same way.
  if a is :series(x) and b is :series(y) { all_same_parts(x.items, y.items) }
}

proof fn all_same_parts(a: [Piece], b: [Piece]) {
  require same_shapes(a, b)
  claim a.flat_map(parts_in) == b.flat_map(parts_in)

  prove every i in 0..a.size { parts_in(a[i]) == parts_in(b[i]) } by { same_parts(a[i], b[i]) }
}

proof fn same_initial(a: Piece, b: Piece) {
  require same_shape(a, b)
  claim initial_of(a) == initial_of(b)

  unfold initial_of
}

proof fn same_left(a: Piece, b: Piece, audience: Audience) {
  require same_shape(a, b)
  claim left_of(a, audience) == left_of(b, audience)

  if a is :clause(x) and b is :clause(y) {
    prove every i in 0..x.pieces.size {
      left_of(x.pieces[i], audience) == left_of(y.pieces[i], audience)
    } by {
      same_left(x.pieces[i], y.pieces[i], audience)
    }

    prove x.depends_on_omitted(audience) == y.depends_on_omitted(audience)
  }

  if a is :series(x) and b is :series(y) {
    prove every i in 0..x.items.size {
      left_of(x.items[i], audience) == left_of(y.items[i], audience)
    } by {
      same_left(x.items[i], y.items[i], audience)
    }

    prove x.items.count(item => stays_in_list(left_of(item, audience)))
      == y.items.count(item => stays_in_list(left_of(item, audience)))
  }
}

proof fn same_removal(a: Piece, b: Piece) {
  require same_shape(a, b)
  claim same_steps(all_removed(a), all_removed(b))

  same_categories(a, b)
  prove every i in 0..written_values(a).size {
    written_values(a)[i].category == written_values(b)[i].category
  }
}

proof fn same_categories(a: Piece, b: Piece) {
  require same_shape(a, b)
  claim categories(written_values(a)) == categories(written_values(b))

  if a is :clause(x) and b is :clause(y) { all_same_categories(x.pieces, y.pieces) }

  // A list's items go the same way.
  if a is :series(x) and b is :series(y) { all_same_categories(x.items, y.items) }
}

proof fn all_same_categories(a: [Piece], b: [Piece]) {
  require same_shapes(a, b)
  claim categories(a.flat_map(written_values)) == categories(b.flat_map(written_values))

  prove every i in 0..a.size {
    categories(written_values(a[i])) == categories(written_values(b[i]))
  } by {
    same_categories(a[i], b[i])
  }

  prove every n in 0..=a.size {
    categories(a[..n].flat_map(written_values)) == categories(b[..n].flat_map(written_values))
  }
}

proof fn same_leftover(a: Piece, b: Piece) {
  require same_shape(a, b)
  claim leftovers_of(a) == leftovers_of(b)

  same_initial(a, b)
  if a is :series(x) and b is :series(y) {
    prove every i in 0..x.items.size { flattened(x.items[i]) == flattened(y.items[i]) } by {
      same_parts(x.items[i], y.items[i])
    }
  }
}

proof fn same_between_edges(a: List<Step>, b: List<Step>) {
  require same_steps(a, b)
  claim same_steps(between_edges(a), between_edges(b))
}

proof fn same_selection(a: Piece, b: Piece, audience: Audience) {
  require same_shape(a, b)
  claim same_steps(select(a, audience), select(b, audience))

  unfold select
  same_left(a, b, audience)
  same_removal(a, b)
  same_leftover(a, b)
  if a is :clause(x) and b is :clause(y) { same_selections(x.pieces, y.pieces, audience) }
  if a is :series(x) and b is :series(y) { same_items(x, y, audience) }
  if is_lost(a, audience) {
    same_joined(all_removed(a), all_removed(b), leftovers_of(a), leftovers_of(b))
  }
}

proof fn same_selections(a: [Piece], b: [Piece], audience: Audience) {
  require same_shapes(a, b)
  claim same_steps(select_all(a, audience), select_all(b, audience))

  unfold select_all
  prove every i in 0..a.size { same_steps(select(a[i], audience), select(b[i], audience)) } by {
    same_selection(a[i], b[i], audience)
  }

  prove every n in 0..=a.size {
    same_steps(
      select_all.given(a, audience).after(n).steps,
      select_all.given(b, audience).after(n).steps,
    )
  } by {
    // Each pass appends the same to both.
    if n > 0 {
      same_joined(
        select_all.given(a, audience).after(n - 1).steps,
        select_all.given(b, audience).after(n - 1).steps,
        select(a[n - 1], audience),
        select(b[n - 1], audience),
      )
    }
  }
}

proof fn same_item(a: List<Step>, b: List<Step>, a_left: Remains, b_left: Remains) {
  claim if same_steps(a, b) and a_left.has_content == b_left.has_content {
    same_steps(as_item(a, a_left), as_item(b, b_left))
  }

  unfold as_item
  if not same_steps(a, b) or a_left.has_content != b_left.has_content { return }
  if a_left.has_content {
    same_between_edges(shielded(a), shielded(b))
  } else {
    prove every n in 0..=a.size {
      same_steps(as_item.given(a, a_left).after(n).steps, as_item.given(b, b_left).after(n).steps)
    } by {
      if n > 0 {
        same_as_written(a[n - 1], b[n - 1])
        same_joined(
          as_item.given(a, a_left).after(n - 1).steps,
          as_item.given(b, b_left).after(n - 1).steps,
          as_written(a[n - 1]),
          as_written(b[n - 1]),
        )
      }
    }
  }
}

proof fn same_as_written(a: Step, b: Step) {
  require shape_of(a) == shape_of(b)
  claim same_steps(as_written(a), as_written(b))

  unfold as_written
}

proof fn same_items(a: Series, b: Series, audience: Audience) {
  require same_shapes(a.items, b.items),
    a.separator == b.separator,
    a.last_separator == b.last_separator
  claim same_steps(select_items(a, audience), select_items(b, audience))

  // The same items stay in both lists.
  unfold select_items
  prove every i in 0..a.items.size {
    left_of(a.items[i], audience) == left_of(b.items[i], audience)
  } by {
    same_left(a.items[i], b.items[i], audience)
  }

  prove every i in 0..a.items.size {
    remains(a.items[i], audience) returns _ and remains(b.items[i], audience) returns _
  }

  prove every i in 0..a.items.size {
    remains(a.items[i], audience).is_enough_for_item()
      == remains(b.items[i], audience).is_enough_for_item()
  }

  prove a.items.map(item => remains(item, audience)).count(left => left.is_enough_for_item())
    == b.items.map(item => remains(item, audience)).count(left => left.is_enough_for_item())

  // So the two loops agree on each of their variables after every pass.
  prove select_items.given(a, audience).reaches(a.items.size)
    and select_items.given(b, audience).reaches(a.items.size)
  prove select_items.given(a, audience).after(0).to_come
    == select_items.given(b, audience).after(0).to_come
  prove every n in 0..=a.items.size {
    select_items.given(a, audience).after(n).to_come
      == select_items.given(b, audience).after(n).to_come
  }

  prove every n in 0..=a.items.size {
    select_items.given(a, audience).after(n).is_first
      == select_items.given(b, audience).after(n).is_first
  } by {
    if n > 0 { same_initial(a.items[n - 1], b.items[n - 1]) }
  }

  prove every n in 0..=a.items.size {
    select_items.given(a, audience).after(n).follows_separator
      == select_items.given(b, audience).after(n).follows_separator
  }

  prove every n in 0..=a.items.size {
    same_steps(
      select_items.given(a, audience).after(n).steps,
      select_items.given(b, audience).after(n).steps,
    )
  } by {
    if n > 0 {
      (x, y) = (a.items[n - 1], b.items[n - 1])
      before_a = select_items.given(a, audience).after(n - 1).steps
      before_b = select_items.given(b, audience).after(n - 1).steps
      if stays_in_list(left_of(x, audience)) {
        same_selection(x, y, audience)
        same_item(
          select(x, audience),
          select(y, audience),
          remains(x, audience),
          remains(y, audience),
        )
        prove same_steps(
          as_item(select(x, audience), remains(x, audience)),
          as_item(select(y, audience), remains(y, audience)),
        )
        same_joined(
          before_a,
          before_b,
          as_item(select(x, audience), remains(x, audience)),
          as_item(select(y, audience), remains(y, audience)),
        )
        spec to_come = select_items.given(a, audience).after(n).to_come
        spec separator: List<Step> = if to_come > 0 {
          [:wording(if to_come == 1 { a.last_separator } else { a.separator })]
        } else {
          []
        }

        prove select_items.given(a, audience).after(n).steps
          == before_a + as_item(select(x, audience), remains(x, audience)) + separator
        prove select_items.given(b, audience).after(n).steps
          == before_b + as_item(select(y, audience), remains(y, audience)) + separator
      } else {
        same_initial(x, y)
        same_removal(x, y)
        same_joined(before_a, before_b, all_removed(x), all_removed(y))
        same_parts(x, y)
        spec initial: Initial? = if select_items.given(a, audience).after(n - 1).is_first {
          initial_of(x)
        } else {
          :other
        }

        spec gap = leftovers_of_item(
          x,
          initial,
          select_items.given(a, audience).after(n - 1).follows_separator,
        )
        same_joined(before_a + all_removed(x), before_b + all_removed(y), gap, gap)
        prove select_items.given(a, audience).after(n).steps == before_a + all_removed(x) + gap
        prove select_items.given(b, audience).after(n).steps == before_b + all_removed(y) + gap
      }
    }
  }
}
