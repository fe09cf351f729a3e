// Proves that the rules keep the same for two audiences that differ only in their nouns.

part of audiences

proof fn remains_ignore_nouns(piece: Piece, a: Audience, b: Audience) {
  require same_but_for_nouns(a, b)
  claim left_of(piece, a) == left_of(piece, b)

  if piece is :clause(inner) {
    prove every part in inner.pieces { left_of(part, a) == left_of(part, b) } by {
      remains_ignore_nouns(part, a, b)
    }

    prove inner.depends_on_omitted(a) == inner.depends_on_omitted(b)
  }

  if piece is :series(series) {
    prove every item in series.items { left_of(item, a) == left_of(item, b) } by {
      remains_ignore_nouns(item, a, b)
    }
  }
}

proof fn choices_ignore_nouns(piece: Piece, a: Audience, b: Audience) {
  require same_but_for_nouns(a, b)
  claim choices(piece, a) == choices(piece, b)

  remains_ignore_nouns(piece, a, b)
  if piece is :clause(inner) {
    prove every part in inner.pieces { choices(part, a) == choices(part, b) } by {
      choices_ignore_nouns(part, a, b)
    }
  }

  if piece is :series(series) {
    prove every item in series.items { item_choices(item, a) == item_choices(item, b) } by {
      remains_ignore_nouns(item, a, b)
      choices_ignore_nouns(item, a, b)
    }
  }
}

proof fn outline_ignores_nouns(piece: Piece, a: Audience, b: Audience) {
  require same_but_for_nouns(a, b)
  claim outline(piece, a) == outline(piece, b)

  remains_ignore_nouns(piece, a, b)
  if piece is :clause(inner) {
    prove every part in inner.pieces { outline(part, a) == outline(part, b) } by {
      outline_ignores_nouns(part, a, b)
    }
  }

  if piece is :series(series) {
    prove every item in series.items {
      left_of(item, a) == left_of(item, b) and outline(item, a) == outline(item, b)
    } by {
      outline_ignores_nouns(item, a, b)
    }

    // The same items follow each one, so it gets the same separator.
    prove every n in 0..=series.items.size {
      series.items[n..].count(item => stays_in_list(left_of(item, a)))
        == series.items[n..].count(item => stays_in_list(left_of(item, b)))
    }

    prove every n in 0..=series.items.size { series.outline(n, a) == series.outline(n, b) }
  }
}

proof fn search_ignores_nouns(document: [Message], a: Audience, b: Audience) {
  require same_but_for_nouns(a, b)
  claim sought_in(document, a) == sought_in(document, b)

  precedence_ignores_nouns(known_in(document), a, b)
}

proof fn precedence_ignores_nouns(all: [Value], a: Audience, b: Audience) {
  require same_but_for_nouns(a, b)
  claim all.filter(value => sought_as(value, a) is some(:omit))
    == all.filter(value => sought_as(value, b) is some(:omit))
  claim all.filter(value => sought_as(value, a) is some(:generalize(_)))
    == all.filter(value => sought_as(value, b) is some(:generalize(_)))
  claim all.filter(value => sought_as(value, a) is some(:mask | :mask_as(_)))
    == all.filter(value => sought_as(value, b) is some(:mask | :mask_as(_)))

  if all.last() is some(last) {
    precedence_ignores_nouns(all[..all.size - 1], a, b)
    prove without_noun(a.treatment(last.category)) == without_noun(b.treatment(last.category))
  }
}
