// The lemmas behind the claims on a Searcher.

part of search

// A text has the same longest needle as one of its tails, if no longer needle is a tail too.
proof fn same_longest(best: Int?, tail: [u8], text: [u8], end: Int, needles: List<[u8]>) {
  require is_tail(tail, text, end), is_longest(best, tail, tail.size, needles, needles.size)
  require every needle in needles { needle.size <= tail.size or not is_tail(needle, text, end) }
  claim is_longest(best, text, end, needles, needles.size)

  prove every needle in needles {
    is_tail(needle, tail, tail.size) == is_tail(needle, text, end)
  } by {
    if needle.size <= tail.size { prefixes.tail_of_tail(needle, tail, text, end) }
  }
}

proof fn own_or_fallback(
  all: Prefixes,
  wholes: [Size],
  needles: List<[u8]>,
  longest: [Size?],
  prefix: Size,
) {
  spec text = all.text(prefix)

  require all.is_sound(),
    all.spells(wholes, needles),
    longest.size == all.size(),
    0 < prefix < longest.size
  require are_longest(longest, prefix, all, needles),
    is_own(longest[prefix], prefix, wholes, wholes.size)

  claim all.fallback(prefix) < prefix
  claim is_longest(
    widened(longest[if longest[prefix] is none { all.fallback(prefix) } else { prefix }]),
    text,
    text.size,
    needles,
    needles.size,
  )

  prefixes.fall_back(all, prefix, text, text.size)
  prove every k, needle in needles {
    if needle.size == text.size and is_tail(needle, text, text.size) { wholes[k] == prefix }
  } by {
    prefixes.same_tail(all, wholes[k], prefix, text, text.size)
  }

  if longest[prefix] is none {
    fallback = all.fallback(prefix)
    prove every k, needle in needles {
      needle.size <= all.text(fallback).size or not is_tail(needle, text, text.size)
    } by {
      prove all.has(wholes[k]) and all.text(wholes[k]) == needle
    }

    same_longest(widened(longest[fallback]), all.text(fallback), text, text.size, needles)
  }
}

proof fn longest_of_text(searcher: Searcher, prefix: Size, text: [u8], end: Int) {
  spec needles = searcher.needles()

  require searcher.prefixes.is_longest(prefix, text, end, end)

  claim widened(searcher.longest[prefix]) == longest_needle(text, end, needles, needles.size)

  same_longest(
    widened(searcher.longest[prefix]),
    searcher.prefixes.text(prefix),
    text,
    end,
    needles,
  )
}

proof fn all_are_finds(text: [u8], end: Int, needles: List<[u8]>) {
  claim every find in finds_up_to(text, end, needles) { is_find(find, text, needles) }

  if end > 0 {
    all_are_finds(text, end - 1, needles)
    if longest_needle(text, end, needles, needles.size) is some(needle) and not splits(text, end) {
      prove is_find(Place { start: end - needles[needle].size, end, needle }, text, needles)
    }
  }
}

proof fn is_covered(text: [u8], end: Int, needles: List<[u8]>, k: Int, start: Int) {
  require 0 <= k < needles.size

  spec last = start + needles[k].size
  claim if stands_at(needles[k], text, start) and last <= end {
    covers(finds_up_to(text, end, needles), start, last)
  }

  if end > 0 and stands_at(needles[k], text, start) and last <= end {
    is_covered(text, end - 1, needles, k, start)
    prove is_tail(needles[k], text, last)
    if longest_needle(text, end, needles, needles.size) is some(needle) {
      still_covers(
        finds_up_to(text, end - 1, needles),
        Place { start: end - needles[needle].size, end, needle },
        start,
        last,
      )
    }
  }
}

proof fn still_covers(earlier: [Place], place: Place, start: Int, end: Int) {
  require end <= place.end
  claim if place.start <= start or covers(earlier, start, end) {
    covers(with_place(earlier, place), start, end)
  }
}
