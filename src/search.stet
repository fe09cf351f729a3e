// Finds many needles in a text in one pass, with an Aho-Corasick automaton. Building it takes time
// in proportion to the needles' total size, and a search in proportion to the text's.
//
// extra/multi_search doesn't know where a find may start, so we'd have to sift all of its matches.
// If needles end with one another, that's their number times the length of the text.

// Where a needle stands in a text, in bytes. `needle` is its index.
pub data Find { start: Size, end: Size, needle: Size }

// There's a state for each prefix of a needle, and `edges` leads to those that are a byte longer.
pub type Searcher { sizes: List<Size>, states: List<State>, edges: Map<(Size, u8), Size> }

// A text's tail is any ending of it that starts at a boundary. `fallback` is the state of this
// prefix's next longest tail that has one, and `longest` is the longest needle among its tails.
type State { fallback: Size, longest: Size? }

// The state of the empty prefix.
const root: Size = 0

// A needle that's being added, with the state for as much of it as has been.
type Growth { needle: Size, state: Size }

// An empty needle is never found. Of equal ones, only the first is.
pub fn Searcher.new(needles: [Str]) -> Searcher {
  var searcher = Searcher {
    sizes: needles.map(needle => needle.size),
    states: [State { fallback: root, longest: none }],
    edges: Map(),
  }

  // A state depends on all the shorter ones, so the needles grow together, a byte at a time.
  var growing = List.filled_by(needles.size, needle => Growth { needle, state: root }), depth = 0
  loop {
    growing.retain(each => depth < needles[each.needle].size)
    if growing.is_empty() { return searcher }

    for edit each in growing {
      text = needles[each.needle]
      each.state = searcher.extend(each.state, text, depth)
      if depth + 1 == text.size { searcher.end_needle(each.state, each.needle) }
    }

    depth += 1
  }
}

// Returns the state that follows a prefix of a needle, and adds it if it's new.
fn Searcher.extend(edit self, prefix: Size, needle: [u8], at: Size) -> Size {
  if @edges.get((prefix, needle[at])) is some(known) { return known }

  fallback = if prefix == root { root } else { @advance(@states[prefix].fallback, needle, at) }
  added = @states.size
  @states.push(State { fallback, longest: @states[fallback].longest })
  @edges[(prefix, needle[at])] = added
  added
}

fn Searcher.end_needle(edit self, state: Size, needle: Size) {
  is_repeat = @states[state].longest is some(other) and @sizes[other] == @sizes[needle]
  if not is_repeat { @states[state].longest = needle }
}

// Returns each place where a needle stands between two boundaries, unless it lies wholly inside a
// longer one. They're in order, and may overlap in part.
pub fn Searcher.find_all(self, text: [u8]) -> List<Find> {
  var finds = List<Find>(), state = root
  for at in 0..text.size {
    state = @advance(state, text, at)
    needle = @states[state].longest else continue
    end = at + 1
    if not is_boundary(text, end) { continue }

    start = end - @sizes[needle]
    while finds.last() is some(last) and start <= last.start { _ = finds.pop() }
    finds.push(Find { start, end, needle })
  }

  finds
}

// Returns the state after one more byte of a text.
fn Searcher.advance(self, before: Size, text: [u8], at: Size) -> Size {
  var state = before
  while state != root {
    if @edges.get((state, text[at])) is some(next) { return next }
    state = @states[state].fallback
  }

  if is_boundary(text, at) { @edges.get((root, text[at])) else root } else { root }
}

// Whether a find may start or end here, which it can't between two ASCII letters or two digits.
fn is_boundary(text: [u8], at: Size) -> Bool {
  if at == 0 or at >= text.size { return true }
  (before, after) = (text[at - 1], text[at])
  not ((before.is_letter() and after.is_letter()) or (before.is_digit() and after.is_digit()))
}
