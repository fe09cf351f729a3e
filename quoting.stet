// Gathers the values of a document that its outside text is searched for.

part of audiences

// A find's `needle` is an index into `values`.
type Sought { values: List<Value>, searcher: search.Searcher }

fn Sought.new(document: [Message], audience: Audience) -> Sought {
  // A document with nothing to search doesn't pay for gathering its values.
  is_needed = document.any(message => message.pieces.any(piece => may_quote(piece, audience)))
  all: List<Value> = if is_needed { values_to_seek(document, audience) } else { [] }
  Sought { searcher: values.searcher_for(all), values: all }
}

fn may_quote(piece: Piece, audience: Audience) -> Bool {
  match piece {
    :wording(_) => false
    :value(value) => value.is_outside_text() and audience.treatment(value.category) is :show
    :clause(inner) => inner.pieces.any(part => may_quote(part, audience))
    :series(series) => series.items.any(item => may_quote(item, audience))
  }
}

// Of several values with the same text, the first in this list is the one that's found.
fn values_to_seek(document: [Message], audience: Audience) -> List<Value> {
  var known = Known {}
  for message in document { known.add_all(message.pieces) }

  var omitted = List<Value>(), generalized = List<Value>(), masked = List<Value>()
  for value in take (known.written + known.unwritten) {
    if value.is_blank() { continue }
    match audience.treatment(value.category) {
      :omit => omitted.push(value)
      :generalize(_) => generalized.push(value)
      :mask => masked.push(value)
      :show => {}
    }
  }

  omitted + generalized + masked
}

// A document's values. Those that are `unwritten` are named with outside text, or depended on.
// All are unmarked, or each find of one would copy all that it names to the withheld list.
type Known { written: List<Value> = [], unwritten: List<Value> = [] }

fn Known.add_all(edit self, pieces: [Piece]) {
  for piece in pieces { @add(piece) }
}

fn Known.add(edit self, piece: Piece) {
  match piece {
    :wording(_) => {}
    :value(value) => {
      @written.push(value.unmarked())
      @add_unwritten(value.named())
    }
    :clause(inner) => {
      @add_all(inner.pieces)
      @add_unwritten(inner.depends_on)
    }
    :series(series) => @add_all(series.items)
  }
}

fn Known.add_unwritten(edit self, more: [Value]) {
  for value in more {
    @unwritten.push(value.unmarked())
    @add_unwritten(value.named())
  }
}
