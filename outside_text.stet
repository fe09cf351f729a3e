// Gathers the values of a document that its outside text is searched for.

part of audiences

// A find's `needle` is an index into `values`.
type Sought { values: List<Value>, searcher: search.Searcher }
  claim @searcher.needles() == values.texts_of(@values)

fn Sought.new(document: [Message], audience: Audience) -> Sought {
  claim result.values == sought_in(document, audience)

  // A document with nothing to search doesn't pay for gathering its values.
  is_needed =
    document.any(message => message.pieces.any(piece => has_shown_outside_text(piece, audience)))
  proof any_shown_outside_text(document, audience)
  all: List<Value> = if is_needed { values_to_seek(document, audience) } else { [] }
  Sought { searcher: values.searcher_for(all), values: all }
}

fn has_shown_outside_text(piece: Piece, audience: Audience) -> Bool {
  claim result == written_values(piece).any(value => is_shown_outside_text(value, audience))

  match piece {
    :wording(_) => false
    :value(value) => value.is_outside_text() and audience.treatment(value.category) is :show
    :clause(inner) => inner.pieces.any(part => has_shown_outside_text(part, audience))
    :series(series) => series.items.any(item => has_shown_outside_text(item, audience))
  }
}

// Of several values with the same text, the first in this list is the one that's found.
fn values_to_seek(document: [Message], audience: Audience) -> List<Value> {
  claim result == by_precedence(known_in(document), audience)

  var known = Known {}
  for message in document { known.add_all(message.pieces) }

  all = known.written + known.unwritten
  prove all == known_in(document)
  var omitted = List<Value>(), generalized = List<Value>(), masked = List<Value>()
  for at, value in take all {
    spec done = known_in(document)[..at]

    invariant omitted == done.filter(each => sought_as(each, audience) is some(:omit))
    invariant generalized == done.filter(each => sought_as(each, audience) is some(:generalize(_)))
    invariant masked == done.filter(each => sought_as(each, audience) is some(:mask | :mask_as(_)))

    if value.is_blank() { continue }
    match audience.treatment(value.category) {
      :omit => omitted.push(value)
      :generalize(_) => generalized.push(value)
      :mask | :mask_as(_) => masked.push(value)
      :show => {}
    }
  }

  omitted + generalized + masked
}

// A document's values. Those that are `unwritten` are named with outside text, or depended on.
// All are unmarked, or each find of one would copy all that it names to the withheld list.
type Known { written: List<Value> = [], unwritten: List<Value> = [] }

fn Known.add_all(edit self, pieces: [Piece]) {
  claim @written == old @written + values.all_unmarked(pieces.flat_map(written_values))
  claim @unwritten == old @unwritten + pieces.flat_map(unwritten_in)

  for piece in pieces { @add(piece) }
}

fn Known.add(edit self, piece: Piece) {
  claim @written == old @written + values.all_unmarked(written_values(piece))
  claim @unwritten == old @unwritten + unwritten_in(piece)

  match piece {
    :wording(_) => {}
    :value(value) => {
      @written.push(value.unmarked())
      @unwritten.extend(value.named())
    }
    :clause(inner) => {
      @add_all(inner.pieces)
      values.gather(inner.depends_on, edit @unwritten)
    }
    :series(series) => @add_all(series.items)
  }
}
