// Finds many needles in a text in one pass, with an Aho-Corasick automaton. Building it takes time
// in proportion to the needles' total size, and a search in proportion to the text's.
//
// extra/multi_search doesn't know where a find may start, so we'd have to sift all of its matches.
// If needles end with one another, that's their number times the length of the text.

part proofs/search

import ./prefixes { PerRule, Prefixes, Rule, has_escape_before, is_boundary, is_tail, root, splits }

// Where a needle stands in a text, in bytes. `needle` is its index.
pub data Find { start: Size, end: Size, needle: Size }

// A text's match is the longest needle among its tails, or the first of several that are equal.
// `matches` has each prefix's, and `sizes` are the needles'.
pub type Searcher {
  prefixes: Prefixes,
  sizes: List<Size>,
  matches: PerRule<List<Size?>>,
  given: ProofOnly<List<[u8]>>,
}
  claim @prefixes.is_sound() and has_needles(@prefixes, @given)
  claim @sizes.size == @given.size and every k, size in @sizes { size == @given[k].size }
  claim are_matches(@matches.boundary, @prefixes.size(), @prefixes, @given, :boundary)
  claim are_matches(@matches.escape, @prefixes.size(), @prefixes, @given, :escape)

// An empty needle is never found. Of equal ones, only the first is.
pub fn Searcher.new(needles: [Str]) -> Searcher {
  spec given = needles.map(needle => needle.bytes)
  claim result.needles() == given

  (all, wholes) = Prefixes.of(needles)
  Searcher {
    matches: PerRule {
      boundary: match_each_prefix(all, wholes, proof_only(given), :boundary),
      escape: match_each_prefix(all, wholes, proof_only(given), :escape),
    },
    prefixes: all,
    sizes: needles.map(needle => needle.size),
    given: proof_only(given),
  }
}

fn match_each_prefix(
  all: Prefixes,
  wholes: [Size],
  needles: ProofOnly<List<[u8]>>,
  rule: Rule,
) -> List<Size?> {
  proved require all.is_sound() and all.spells(wholes, needles)
  claim result.size == all.size() and are_matches(result, result.size, all, needles, rule)

  var matches = own_needles(all.size(), wholes)
  for prefix in 1..all.size() {
    proof own_or_fallback(all, wholes, needles, matches, prefix, rule)
    if matches[prefix] is none { matches[prefix] = matches[all.fallback(prefix, rule)] }
  }

  matches
}

// For each prefix, the first needle that it's the whole of.
fn own_needles(count: Size, wholes: [Size]) -> List<Size?> {
  claim result.size == count
    and every p, needle in result { is_own(needle, p, wholes, wholes.size) }

  var own: List<Size?> = List.filled(count, none)
  for needle, whole in wholes {
    if whole != root and own[whole] is none { own[whole] = needle }
  }

  own
}

// Returns each place where a needle starts at a boundary or after an escape, and ends at a
// boundary, unless it lies wholly inside a longer one. They're in order, and may overlap in part.
pub fn Searcher.find_all(self, text: [u8]) -> List<Find> {
  claim result.map(place_of) == finds_in(text, @needles())

  var finds = List<Find>(), at_boundary = root, after_escape = root
  for at in 0..text.size {
    // No longer prefix is a tail of what's been read, so no needle is missed.
    invariant @prefixes.is_longest_tail(at_boundary, text, at, at, :boundary)

    // The same goes for the tails that start after an escape.
    invariant @prefixes.is_longest_tail(after_escape, text, at, at, :escape)

    at_boundary = @follow(at_boundary, text, at, :boundary)
    after_escape = @follow(after_escape, text, at, :escape)
    end = at + 1
    matched = @longer(@match_of(at_boundary, :boundary), @match_of(after_escape, :escape))
    if matched is some(needle) and is_boundary(text, end) {
      add_find(edit finds, Find { start: end - @sizes[needle], end, needle })
    }
  }

  finds
}

fn Searcher.follow(self, before: Size, text: [u8], at: Size, rule: Rule) -> Size {
  proved require at < text.size and @prefixes.is_longest_tail(before, text, at, at, rule)
  claim @prefixes.is_longest_tail(result, text, at + 1, at + 1, rule)
  claim widened(@match_of(result, rule))
    == match_under(text, at + 1, @needles(), @needles().size, rule)

  prefix = @prefixes.advance(before, text, at, rule)
  proof match_of_text(self, prefix, text, at + 1, rule)
  prefix
}

fn Searcher.match_of(self, prefix: Size, rule: Rule) -> Size? { @matches.under(rule)[prefix] }

fn Searcher.longer(self, first: Size?, second: Size?) -> Size? {
  if first is some(a) and second is some(b) and @sizes[a] < @sizes[b] {
    b
  } else {
    first else second
  }
}

// A find takes the place of those that lie inside it.
fn add_find(edit finds: List<Find>, find: Find) {
  claim finds.map(place_of) == with_place((old finds).map(place_of), place_of(find))

  while finds.last() is some(last) and find.start <= last.start {
    decreases finds.size

    _ = finds.pop()
  }

  finds.push(find)
}

// These say all that there is to say of `finds_in`, so you needn't read how it's worked out.
pub proof fn finds_are_right(text: [u8], needles: List<[u8]>) {
  spec finds = finds_in(text, needles)

  // Each is a place where its needle stands, and that's the first needle with its text.
  claim every find in finds { is_find(find, text, needles) }

  // They're in order, and none lies inside another.
  claim are_in_order(finds)

  // Wherever a needle stands, one of them covers all of it.
  claim every needle in needles {
    every start in 0..text.size {
      if stands_at(needle, text, start) { covers(finds, start, start + needle.size) }
    }
  }

  all_are_finds(text, text.size, needles)
  prove every k, needle in needles {
    every start in 0..text.size {
      if stands_at(needle, text, start) { covers(finds, start, start + needle.size) }
    }
  } by {
    is_covered(text, text.size, needles, k, start)
  }
}

// The claims above are written in terms of these definitions.

pub spec data Place { start: Int, end: Int, needle: Int }

pub spec fn place_of(find: Find) -> Place {
  Place { start: find.start, end: find.end, needle: find.needle }
}

pub spec fn Searcher.needles(self) -> List<[u8]> { @given }

pub spec fn stands_at(needle: [u8], text: [u8], start: Int) -> Bool {
  needle.size > 0
    and appears_at(text, needle, start)
    and (not splits(text, start) or has_escape_before(text, start))
    and not splits(text, start + needle.size)
}

pub spec fn is_find(find: Place, text: [u8], needles: List<[u8]>) -> Bool {
  needles.get(find.needle) is some(needle)
    and stands_at(needle, text, find.start)
    and find.end == find.start + needle.size
    and every k in 0..find.needle { needles[k] != needle }
}

pub spec fn are_in_order(finds: [Place]) -> Bool {
  every j in 0..finds.size {
    every i in 0..j {
      finds[i].start < finds[j].start and finds[i].end < finds[j].end
    }
  }
}

pub spec fn covers(finds: [Place], start: Int, end: Int) -> Bool {
  finds.any(find => find.start <= start and end <= find.end)
}

pub spec fn finds_in(text: [u8], needles: List<[u8]>) -> [Place] {
  opaque

  claim every find in result {
    0 <= find.start < find.end <= text.size and 0 <= find.needle < needles.size
  }

  finds_up_to(text, text.size, needles)
}

spec fn finds_up_to(text: [u8], end: Int, needles: List<[u8]>) -> [Place] {
  claim every find in result {
    0 <= find.start < find.end <= end and 0 <= find.needle < needles.size
  }

  claim are_in_order(result)

  if end <= 0 { return [] }
  earlier = finds_up_to(text, end - 1, needles)
  needle = match_under_either(text, end, needles) else return earlier
  if splits(text, end) { return earlier }
  with_place(earlier, Place { start: end - needles[needle].size, end, needle })
}

spec fn with_place(earlier: [Place], place: Place) -> [Place] {
  claim 0 < result.size <= earlier.size + 1 and result == earlier[..result.size - 1] + [place]
  claim result.size == 1 or earlier[result.size - 2].start < place.start
  claim every i in result.size - 1..earlier.size { place.start <= earlier[i].start }

  if earlier.last() is some(last) and place.start <= last.start {
    with_place(earlier[..earlier.size - 1], place)
  } else {
    earlier + [place]
  }
}

spec fn match_under_either(text: [u8], end: Int, needles: List<[u8]>) -> Int? {
  at_boundary = match_under(text, end, needles, needles.size, :boundary)
  after_escape = match_under(text, end, needles, needles.size, :escape) else return at_boundary
  if at_boundary is some(k) and needles[k].size >= needles[after_escape].size {
    k
  } else {
    after_escape
  }
}

spec fn match_under(text: [u8], end: Int, needles: List<[u8]>, count: Int, rule: Rule) -> Int? {
  require count <= needles.size
  claim is_match(result, text, end, needles, count, rule)

  if count <= 0 { return none }
  (best, last) = (match_under(text, end, needles, count - 1, rule), needles[count - 1])
  size = if best is some(k) { needles[k].size } else { 0 }
  if last.size > size and is_tail(last, text, end, rule) { count - 1 } else { best }
}

// Whether `best` is the match of the text up to `end`, among the first `count` needles.
spec fn is_match(
  best: Int?,
  text: [u8],
  end: Int,
  needles: List<[u8]>,
  count: Int,
  rule: Rule,
) -> Bool {
  require count <= needles.size

  b = best else return every k in 0..count {
    needles[k].is_empty() or not is_tail(needles[k], text, end, rule)
  }

  0 <= b < count
    and needles[b].size > 0
    and is_tail(needles[b], text, end, rule)
    and every k in 0..count {
      if is_tail(needles[k], text, end, rule) {
        needles[k].size < needles[b].size or (needles[k].size == needles[b].size and b <= k)
      }
    }
}

spec fn are_matches(
  matches: [Size?],
  count: Int,
  all: Prefixes,
  needles: List<[u8]>,
  rule: Rule,
) -> Bool {
  count <= matches.size and every p in 0..count {
    is_match(widened(matches[p]), all.text(p), all.text(p).size, needles, needles.size, rule)
  }
}

spec fn widened(index: Size?) -> Int? {
  if index is some(number) { Int(number) } else { none }
}

spec fn is_own(first: Size?, prefix: Int, wholes: [Size], count: Int) -> Bool {
  count <= wholes.size and match first {
    _ if prefix == root => first is none
    some(needle) => needle < count
      and wholes[needle] == prefix
      and every k in 0..needle { wholes[k] != prefix }
    none => every k in 0..count { wholes[k] != prefix }
  }
}

spec fn has_needles(all: Prefixes, needles: List<[u8]>) -> Bool {
  every needle in needles {
    any p in 0..all.size() { all.text(p) == needle }
  }
}
