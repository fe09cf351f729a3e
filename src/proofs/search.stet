// The lemmas behind the claims on a Searcher.

part of search

// A text has the same longest needle as one of its tails, if no longer needle is a tail too.
proof fn same_longest(best: Int?, tail: [u8], text: [u8], end: Int, needles: List<[u8]>) {
  require is_tail(tail, text, end), is_longest(best, tail, tail.size, needles, needles.size)
  require every needle in needles { needle.size <= tail.size or not is_tail(needle, text, end) }
  claim is_longest(best, text, end, needles, needles.size)
}

proof fn own_or_fallback(
  all: Prefixes,
  wholes: [Size],
  needles: List<[u8]>,
  longest: [Size?],
  prefix: Size,
) {
  spec text = all.text(prefix)

  require all.is_sound(),
    all.spells(wholes, needles),
    longest.size == all.size(),
    0 < prefix < longest.size
  require are_longest(longest, prefix, all, needles),
    is_own(longest[prefix], prefix, wholes, wholes.size)

  claim all.fallback(prefix) < prefix
  claim is_longest(
    widened(longest[if longest[prefix] is none { all.fallback(prefix) } else { prefix }]),
    text,
    text.size,
    needles,
    needles.size,
  )

  prefixes.fall_back(all, prefix, text, text.size)
}

proof fn longest_of_text(searcher: Searcher, prefix: Size, text: [u8], end: Int) {
  spec needles = searcher.needles()

  require searcher.prefixes.is_longest(prefix, text, end, end)

  claim widened(searcher.longest[prefix]) == longest_needle(text, end, needles, needles.size)

  same_longest(
    widened(searcher.longest[prefix]),
    searcher.prefixes.text(prefix),
    text,
    end,
    needles,
  )
}

proof fn all_are_finds(text: [u8], end: Int, needles: List<[u8]>) {
  claim every find in finds_up_to(text, end, needles) { is_find(find, text, needles) }

  if end > 0 { all_are_finds(text, end - 1, needles) }
}

proof fn is_covered(text: [u8], end: Int, needles: List<[u8]>, k: Int, start: Int) {
  require 0 <= k < needles.size

  spec last = start + needles[k].size
  claim if stands_at(needles[k], text, start) and last <= end {
    covers(finds_up_to(text, end, needles), start, last)
  }

  if end > 0 and stands_at(needles[k], text, start) and last <= end {
    is_covered(text, end - 1, needles, k, start)
  }
}
