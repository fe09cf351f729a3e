// The lemmas on what a message prints and lists.

part of audiences

proof fn any_shown_outside_text(document: [Message], audience: Audience) {
  claim all_values(document).any(value => is_shown_outside_text(value, audience)) == document.any(
    message => message.pieces.any(
      piece => written_values(piece).any(value => is_shown_outside_text(value, audience))
    )
  )

  prove every message in document {
    message.pieces.flat_map(written_values).any(value => is_shown_outside_text(value, audience))
      == message.pieces.any(
        piece => written_values(piece).any(value => is_shown_outside_text(value, audience))
      )
  }
}

proof fn one_more_choice(
  choices: [Step],
  choice: Step,
  entries: [Withheld],
  added: [Withheld],
  sought: [Value],
  audience: Audience,
) {
  require is_account_of(entries, choices, sought, audience)
  claim if record_all(added, due_for(choice, sought, audience), audience) {
    is_account_of(entries + added, choices + [choice], sought, audience)
      and printed(choices + [choice], entries + added, sought, audience)
        == printed(choices, entries, sought, audience)
          + printed_for(choice, added, sought, audience)
  }
}

spec fn have_their_nouns(entries: [Withheld], audience: Audience) -> Bool {
  opaque

  every entry in entries {
    if entry.fate is :masked(stand_in) {
      audience.treatment(entry.value.category) == mask_for(stand_in)
    }
  }
}

proof fn more_nouns(
  entries: [Withheld],
  added: [Withheld],
  choices: [Step],
  sought: [Value],
  audience: Audience,
) {
  require have_their_nouns(entries, audience), is_account_of(added, choices, sought, audience)
  claim have_their_nouns(entries + added, audience)
}

// A ledger keeps a number for each value and noun. A policy gives each value just one noun, so the
// value has just one stand-in.
proof fn one_stand_in_each(ledger: Ledger, audience: Audience) {
  require have_their_nouns(ledger.withheld, audience)
  claim every a in ledger.withheld {
    every b in ledger.withheld {
      if a.fate is :masked(a_name) and b.fate is :masked(b_name) {
        (a_name == b_name) == a.value.is_same_as(b.value)
          and (spelled(a_name) == spelled(b_name)) == a.value.is_same_as(b.value)
      }
    }
  } by {
    if a.fate is :masked(x) and b.fate is :masked(y) { stand_ins_read_differently(x, y) }
  }
}

// The mending also protects a list's items that were written as punctuation, which the claims on
// `render` leave out. This says that leaving them out does no harm.
proof fn fewer_parts(text: [u8], all: List<[u8]>, parts: List<[u8]>) {
  require tokens.has_in_order(text, all), is_among(parts, all)
  decreases text.size + all.size
  claim tokens.has_in_order(text, parts)

  if parts.size > 0 and all.size > 0 {
    last = all[all.size - 1]
    rest = all[..all.size - 1]
    if text.ends_with(last) and tokens.has_in_order(text[..text.size - last.size], rest) {
      before = text[..text.size - last.size]
      if is_among(parts, rest) {
        fewer_parts(before, rest, parts)
      } else {
        fewer_parts(before, rest, parts[..parts.size - 1])
      }
    } else {
      fewer_parts(text[..text.size - 1], all, parts)
    }
  }
}
