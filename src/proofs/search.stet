// The lemmas behind the claims on a Searcher.

part of search

// A text has the same match as one of its tails, if no longer needle is a tail too.
proof fn same_match(best: Int?, tail: [u8], text: [u8], end: Int, needles: List<[u8]>, rule: Rule) {
  require is_tail(tail, text, end, rule),
    is_match(best, tail, tail.size, needles, needles.size, rule)
  require every needle in needles {
    needle.size <= tail.size or not is_tail(needle, text, end, rule)
  }

  claim is_match(best, text, end, needles, needles.size, rule)
}

proof fn own_or_fallback(
  all: Prefixes,
  wholes: [Size],
  needles: List<[u8]>,
  matches: [Size?],
  prefix: Size,
  rule: Rule,
) {
  spec text = all.text(prefix)

  require all.is_sound(),
    all.spells(wholes, needles),
    matches.size == all.size(),
    0 < prefix < matches.size
  require are_matches(matches, prefix, all, needles, rule),
    is_own(matches[prefix], prefix, wholes, wholes.size)

  claim all.fallback(prefix, rule) < prefix
  claim is_match(
    widened(matches[if matches[prefix] is none { all.fallback(prefix, rule) } else { prefix }]),
    text,
    text.size,
    needles,
    needles.size,
    rule,
  )

  prefixes.fall_back(all, prefix, text, text.size, rule)
}

proof fn match_of_text(searcher: Searcher, prefix: Size, text: [u8], end: Int, rule: Rule) {
  spec needles = searcher.needles()

  require searcher.prefixes.is_longest_tail(prefix, text, end, end, rule)

  claim widened(searcher.match_of(prefix, rule))
    == match_under(text, end, needles, needles.size, rule)

  same_match(
    widened(searcher.match_of(prefix, rule)),
    searcher.prefixes.text(prefix),
    text,
    end,
    needles,
    rule,
  )
}

proof fn all_are_finds(text: [u8], end: Int, needles: List<[u8]>) {
  claim every find in finds_up_to(text, end, needles) { is_find(find, text, needles) }

  if end > 0 { all_are_finds(text, end - 1, needles) }
}

proof fn is_covered(text: [u8], end: Int, needles: List<[u8]>, k: Int, start: Int) {
  require 0 <= k < needles.size

  spec last = start + needles[k].size
  claim if stands_at(needles[k], text, start) and last <= end {
    covers(finds_up_to(text, end, needles), start, last)
  }

  if end > 0 and stands_at(needles[k], text, start) and last <= end {
    is_covered(text, end - 1, needles, k, start)
  }
}
