// The lemmas on what a message prints and lists.

part of audiences

proof fn any_shown_outside_text(document: [Message], audience: Audience) {
  claim all_values(document).any(value => is_shown_outside_text(value, audience)) == document.any(
    message => message.pieces.any(
      piece => written_values(piece).any(value => is_shown_outside_text(value, audience))
    )
  )

  prove every message in document {
    message.pieces.flat_map(written_values).any(value => is_shown_outside_text(value, audience))
      == message.pieces.any(
        piece => written_values(piece).any(value => is_shown_outside_text(value, audience))
      )
  }
}

proof fn one_more_choice(
  choices: [Step],
  choice: Step,
  entries: [Withheld],
  added: [Withheld],
  sought: [Value],
  audience: Audience,
) {
  require is_account_of(entries, choices, sought, audience)
  claim if record_all(added, due_for(choice, sought, audience), audience) {
    is_account_of(entries + added, choices + [choice], sought, audience)
      and printed(choices + [choice], entries + added, sought, audience)
        == printed(choices, entries, sought, audience)
          + printed_for(choice, added, sought, audience)
  }
}

// Whether the claims on `render` hold for the first messages of a document, which have these texts.
spec fn is_rendered_so_far(
  document: [Message],
  texts: [Text],
  entries: [Withheld],
  audience: Audience,
) -> Bool {
  sought = sought_in(document, audience)
  texts.size <= document.size
    and unshown(listed_values(entries), audience)
      == unshown(all_values(document[..texts.size]), audience)
    and have_their_nouns(entries, audience)
    and (every entry in entries { entry.message < texts.size })
    and (every i in 0..texts.size {
      is_account_of(entries_for(entries, i), document[i].choices(audience), sought, audience)
    })
    and every i in 0..texts.size {
      tokens.has_in_order(
        texts[i],
        printed(document[i].choices(audience), entries_for(entries, i), sought, audience),
      )
    }
}

proof fn one_more_message(
  document: [Message],
  texts: [Text],
  earlier: [Withheld],
  entries: [Withheld],
  fixed: List<[u8]>,
  text: Text,
  audience: Audience,
) {
  require texts.size < document.size, earlier.is_prefix_of(entries)

  spec index = texts.size
  spec added = entries[earlier.size..]
  spec chosen = document[index].choices(audience)
  spec sought = sought_in(document, audience)
  spec parts = printed(chosen, added, sought, audience)

  require is_rendered_so_far(document, texts, earlier, audience)
  require unshown(listed_values(entries), audience)
    == unshown(listed_values(earlier), audience)
      + unshown(document[index].pieces.flat_map(written_values), audience)
  require every entry in added { entry.message == index }
  require is_account_of(added, chosen, sought, audience)
  require is_among(parts, fixed), tokens.has_in_order(text, fixed)

  claim is_rendered_so_far(document, texts + [text], entries, audience)

  // The new entries are all this message's, and it had none before.
  prove entries == earlier + added
  prove entries_for(earlier, index).is_empty()
  prove entries_for(added, index) == added
  prove entries_for(entries, index) == added
  prove every i in 0..index { entries_for(entries, i) == entries_for(earlier, i) } by {
    prove entries_for(added, i).is_empty()
  }

  fewer_parts(text, fixed, parts)
}

spec fn have_their_nouns(entries: [Withheld], audience: Audience) -> Bool {
  opaque

  every entry in entries {
    if entry.fate is :masked(stand_in) {
      audience.treatment(entry.value.category) == mask_for(stand_in)
    }
  }
}

// A ledger keeps a number for each value and noun. A policy gives each value just one noun, so the
// value has just one stand-in.
proof fn one_stand_in_each(ledger: Ledger, audience: Audience) {
  require have_their_nouns(ledger.withheld, audience)
  claim every a in ledger.withheld {
    every b in ledger.withheld {
      if a.fate is :masked(a_name) and b.fate is :masked(b_name) {
        (a_name == b_name) == a.value.is_same_as(b.value)
          and (spelled(a_name) == spelled(b_name)) == a.value.is_same_as(b.value)
      }
    }
  } by {
    if a.fate is :masked(x) and b.fate is :masked(y) { stand_ins_read_differently(x, y) }
  }
}

// The mending also protects a list's items that were written as punctuation, which the claims on
// `render` leave out. This says that leaving them out does no harm.
proof fn fewer_parts(text: [u8], all: List<[u8]>, parts: List<[u8]>) {
  require tokens.has_in_order(text, all), is_among(parts, all)
  decreases text.size + all.size
  claim tokens.has_in_order(text, parts)

  if parts.size > 0 and all.size > 0 {
    last = all[all.size - 1]
    rest = all[..all.size - 1]
    if text.ends_with(last) and tokens.has_in_order(text[..text.size - last.size], rest) {
      before = text[..text.size - last.size]
      if is_among(parts, rest) {
        fewer_parts(before, rest, parts)
      } else {
        fewer_parts(before, rest, parts[..parts.size - 1])
      }
    } else {
      fewer_parts(text[..text.size - 1], all, parts)
    }
  }
}
