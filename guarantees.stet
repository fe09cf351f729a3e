// The public proofs, which go beyond the claims on one call of `render`.

part of audiences

// Changing the values that an audience doesn't see changes nothing in its version, as long as the
// masked ones that were equal stay equal, and the others stay different, and outside text has its
// finds in the same places.
pub proof fn withheld_values_leave_no_trace(
  a: [Message],
  b: [Message],
  pairs: [(Value, Value)],
  audience: Audience,
) {
  require look_alike(a, b, pairs, audience)
  claim if render(a, audience) returns first and render(b, audience) returns second {
    first.messages == second.messages and read_alike(first.withheld, second.withheld)
  } by {
    // Both runs get through every message.
    prove render.given(a, audience).reaches(a.size) by { unfold render }
    prove render.given(b, audience).reaches(a.size) by { unfold render }
    same_messages(a, b, pairs, audience, a.size)
    same_numbers(
      render(a, audience).withheld,
      render(b, audience).withheld,
      sought_in(a, audience),
      sought_in(b, audience),
      pairs,
      audience,
    )
  }
}

// Wherever a value that the policy withholds stands in outside text, with or without the blanks at
// its ends, the rest of it is inside a find. So none of that is in the parts that `render` prints
// unreplaced.
pub proof fn withheld_values_are_replaced(
  document: [Message],
  audience: Audience,
  outside: Value,
  secret: Value,
  start: Int,
) {
  spec needle = values.trimmed(secret.expose())

  require all_values(document).has(outside), is_shown_outside_text(outside, audience)
  require known_in(document).has(secret), audience.treatment(secret.category) is not :show
  require not secret.expose().is_blank(), search.stands_at(needle, outside.expose(), start)

  spec sought = sought_in(document, audience)
  spec end = start + needle.size
  claim search.covers(finds_in(outside, sought), start, end)
  claim every count in 0..=finds_in(outside, sought).size {
    unreplaced_range(outside, sought, count).1 <= start
      or end <= unreplaced_range(outside, sought, count).0
  }

  prove sought.has(secret)
  prove values.texts_of(sought).has(needle.bytes)
  search.finds_are_right(outside.expose(), values.texts_of(sought))
}

// Giving, changing or dropping a noun changes nothing in which values are kept and shown, which
// wording is left, or what outside text is searched for.
pub proof fn nouns_change_no_selection(document: [Message], a: Audience, b: Audience) {
  require same_but_for_nouns(a, b)
  claim every message in document {
    every piece in message.pieces {
      choices(piece, a) == choices(piece, b) and outline(piece, a) == outline(piece, b)
    }
  } by {
    choices_ignore_nouns(piece, a, b)
    outline_ignores_nouns(piece, a, b)
  }

  claim every choice: Step { is_shown(choice, a) == is_shown(choice, b) }
  claim sought_in(document, a) == sought_in(document, b)

  search_ignores_nouns(document, a, b)
}

// Stand-ins with different nouns or numbers are spelled differently, even if a noun ends in a
// number.
pub proof fn stand_ins_read_differently(a: StandIn, b: StandIn) {
  claim (spelled(a) == spelled(b)) == (noun_of(a) == noun_of(b) and a.number == b.number)

  (a_digits, b_digits) = (signed_decimal(a.number), signed_decimal(b.number))
  if spelled(a) == spelled(b) {
    // A number has no space in it, so the last space is in the same place in both.
    prove not a_digits.has(' ') and not b_digits.has(' ')
  }
}
