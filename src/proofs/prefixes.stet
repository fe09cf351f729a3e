// The lemmas behind the claims on Prefixes.

part of prefixes

proof fn has_parent(all: Prefixes, p: Int) {
  require all.is_tree(), all.has(p), all.text(p).size > 0
  claim p < all.parents.size
    and all.has(all.parents[p])
    and all.text(p) == all.text(all.parents[p]) + [all.text(p)[all.text(p).size - 1]]
    and all.edges.get((all.parents[p], all.text(p)[all.text(p).size - 1])) == p
}

proof fn has_edge(all: Prefixes, from: Size, byte: u8, to: Int) {
  require all.is_tree(), all.has(from), all.has(to)
  claim if all.text(to) == all.text(from) + [byte] { all.edges.has((from, byte)) }
}

proof fn follow_edge(all: Prefixes, prefix: Size, text: [u8], at: Int, rule: Rule) {
  require all.is_sound(),
    all.has(prefix),
    0 <= at < text.size,
    is_tail(all.text(prefix), text, at, rule)
  claim (prefix == root) == all.text(prefix).is_empty()
  claim if all.edges.get((prefix, text[at])) is some(next)
      and (prefix != root or may_start(text, at, rule)) {
    all.has(next)
      and all.text(next).size == all.text(prefix).size + 1
      and is_tail(all.text(next), text, at + 1, rule)
  } else {
    all.has_no_tail(text, at + 1, all.text(prefix).size, all.text(prefix).size + 1, rule)
  }

  prove every p in 0..all.size() {
    if all.text(p).size == all.text(prefix).size + 1 and is_tail(all.text(p), text, at + 1, rule) {
      all.edges.get((prefix, text[at])) == p and (prefix != root or may_start(text, at, rule))
    }
  } by {
    has_parent(all, p)
  }
}

// A tail without its last byte was a tail one byte earlier.
pub proof fn no_longer_tail(all: Prefixes, text: [u8], at: Int, low: Int, high: Int, rule: Rule) {
  require all.is_sound(), 0 <= at < text.size, 0 <= low, all.has_no_tail(text, at, low, high, rule)
  claim all.has_no_tail(text, at + 1, low + 1, high + 1, rule)
}

// If a prefix is a tail of a text, its fallback is the next longest.
pub proof fn fall_back(all: Prefixes, prefix: Size, text: [u8], end: Int, rule: Rule) {
  require all.is_sound(),
    all.has(prefix),
    prefix != root,
    is_tail(all.text(prefix), text, end, rule)
  claim all.fallback(prefix, rule) < prefix
    and all.is_longest_tail(all.fallback(prefix, rule), text, end, all.text(prefix).size - 1, rule)

  own = all.text(prefix)
  prove all.is_longest_tail(all.fallback(prefix, rule), own, own.size, own.size - 1, rule)
}

proof fn new_fallback(
  all: Prefixes,
  prefix: Size,
  fallback: Size,
  needle: [u8],
  at: Int,
  rule: Rule,
) {
  require all.is_sound(), all.has(prefix), 0 <= at < needle.size, all.text(prefix) == needle[..at]
  require if prefix == root {
    fallback == root
  } else {
    all.is_longest_tail(
      fallback,
      needle,
      at + 1,
      all.text(all.fallback(prefix, rule)).size + 1,
      rule,
    )
  }

  claim all.is_longest_tail(fallback, needle[..at + 1], at + 1, at, rule)

  if prefix != root {
    fall_back(all, prefix, needle, at, rule)
    no_longer_tail(all, needle, at, all.text(all.fallback(prefix, rule)).size, at - 1, rule)
  }
}

// A new prefix is too long to be an older one's fallback.
proof fn keeps_fallbacks(before: Prefixes, after: Prefixes, rule: Rule) {
  spec added = before.size()
  spec own = after.text(added)

  require before.has_fallbacks(rule), before.is_within(own.size), after.size() == added + 1
  require every p in 0..added {
    after.text(p) == before.text(p) and after.fallback(p, rule) == before.fallback(p, rule)
  }

  require before.is_longest_tail(after.fallback(added, rule), own, own.size, own.size - 1, rule)

  claim after.has_fallbacks(rule)
}
