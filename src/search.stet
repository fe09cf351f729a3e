// Finds many needles in a text in one pass, with an Aho-Corasick automaton. Building it takes time
// in proportion to the needles' total size, and a search in proportion to the text's.
//
// extra/multi_search doesn't know where a find may start, so we'd have to sift all of its matches.
// If needles end with one another, that's their number times the length of the text.

import ./prefixes { Prefixes, is_boundary, root }

// Where a needle stands in a text, in bytes. `needle` is its index.
pub data Find { start: Size, end: Size, needle: Size }

// `sizes` are the needles'. For each prefix, `longest` has the longest needle among its tails.
pub type Searcher { prefixes: Prefixes, sizes: List<Size>, longest: List<Size?> }

// An empty needle is never found. Of equal ones, only the first is.
pub fn Searcher.new(needles: [Str]) -> Searcher {
  (all, wholes) = Prefixes.of(needles)
  Searcher {
    longest: longest_needles(all, wholes),
    prefixes: all,
    sizes: needles.map(needle => needle.size),
  }
}

fn longest_needles(all: Prefixes, wholes: [Size]) -> List<Size?> {
  var longest = own_needles(all.size(), wholes)
  for prefix in 1..longest.size {
    if longest[prefix] is none { longest[prefix] = longest[all.fallback(prefix)] }
  }

  longest
}

// For each prefix, the first needle that it's the whole of.
fn own_needles(count: Size, wholes: [Size]) -> List<Size?> {
  var own: List<Size?> = List.filled(count, none)
  for needle, whole in wholes {
    if whole != root and own[whole] is none { own[whole] = needle }
  }

  own
}

// Returns each place where a needle stands between two boundaries, unless it lies wholly inside a
// longer one. They're in order, and may overlap in part.
pub fn Searcher.find_all(self, text: [u8]) -> List<Find> {
  var finds = List<Find>(), prefix = root
  for at in 0..text.size {
    prefix = @prefixes.advance(prefix, text, at)
    end = at + 1
    if @longest[prefix] is some(needle) and is_boundary(text, end) {
      add_find(edit finds, Find { start: end - @sizes[needle], end, needle })
    }
  }

  finds
}

// A find takes the place of those that lie inside it.
fn add_find(edit finds: List<Find>, find: Find) {
  while finds.last() is some(last) and find.start <= last.start { _ = finds.pop() }
  finds.push(find)
}
