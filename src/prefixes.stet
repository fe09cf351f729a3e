// Follows a text a byte at a time, and knows the longest prefix of a needle that's a tail of what
// it has read. A text's tail is any ending of it that starts where a rule allows.

part proofs/prefixes

// A find may start at a boundary, or right after an escape. The two rules are followed apart,
// because a prefix has to tell by its own bytes where its tails start. One that starts at the
// boundary inside "%20" couldn't tell that an escape ends two bytes later.
pub type Rule = boundary | escape

pub data PerRule<T> { boundary: T, escape: T }

pub fn PerRule.under(self, rule: Rule) -> read T {
  match rule {
    :boundary => @boundary
    :escape => @escape
  }
}

// Each prefix has a number. `edges` leads to those that are a byte longer, and its fallback for a
// rule is the longest other prefix among its tails.
pub type Prefixes {
  fallbacks: List<PerRule<Size>>,
  edges: Map<(Size, u8), Size>,
  texts: ProofOnly<List<List<u8>>>,
  parents: ProofOnly<List<Size>>,
}

// The empty prefix.
pub const root: Size = 0

// Also returns the prefix that's the whole of each needle.
pub fn Prefixes.of(needles: [Str]) -> (Prefixes, List<Size>) {
  claim result.0.is_sound() and result.0.spells(result.1, needles.map(needle => needle.bytes))

  var all = Prefixes {
    fallbacks: [PerRule { boundary: root, escape: root }],
    edges: Map(),
    texts: proof_only([[]]),
    parents: proof_only([root]),
  }

  var reached = List.filled(needles.size, root)

  // A fallback can be any shorter prefix, so the needles grow together, a byte at a time.
  var growing: List<Size> = List.filled_by(needles.size, needle => needle), depth: Size = 0
  loop {
    // All the prefixes of up to `depth` bytes are there, and no longer ones.
    invariant all.is_sound() and all.is_within(depth) and all.has_starts(reached, needles, depth)

    growing.retain(needle => depth < needles[needle].size)
    if growing.is_empty() { return (all, reached) }

    all.extend_all(edit reached, growing, needles, depth)
    depth += 1
  }
}

fn Prefixes.extend_all(
  edit self,
  edit reached: List<Size>,
  growing: [Size],
  needles: [Str],
  depth: Size,
) {
  proved require @is_sound() and @is_within(depth) and @has_starts(reached, needles, depth)
  proved require is_rising(growing)
    and every k in growing { k < needles.size and depth < needles[k].size }
  proved require every k, needle in needles { needle.size <= depth or growing.has(k) }
  claim @is_sound() and @is_within(depth + 1) and @has_starts(reached, needles, depth + 1)

  for at, needle in growing {
    invariant every k, each in needles {
      @has(reached[k])
        and @text(reached[k])
          == each.bytes[
            ..min(if at < growing.size and growing[at] <= k { depth } else { depth + 1 }, each.size)
          ]
    }

    reached[needle] = @extend(reached[needle], needles[needle], depth)
  }
}

// Returns the prefix that has one more byte of a needle, and adds it if it's new.
fn Prefixes.extend(edit self, prefix: Size, needle: [u8], at: Size) -> Size {
  proved require @is_sound() and @is_within(at + 1)
  proved require at < needle.size and @has(prefix) and @text(prefix) == needle[..at]
  claim @is_sound() and @is_within(at + 1)
  claim @has(result) and @text(result) == needle[..at + 1]
  claim every p in 0..(old self).size() { @has(p) and @text(p) == (old self).text(p) }

  if @edges.get((prefix, needle[at])) is some(known) { return known }

  boundary = @next_fallback(prefix, needle, at, :boundary)
  escape = @next_fallback(prefix, needle, at, :escape)
  added = @size()
  @fallbacks.push(PerRule { boundary, escape })
  @edges[(prefix, needle[at])] = added
  @texts = proof_only(@texts + [needle[..at + 1]])
  @parents = proof_only(@parents + [prefix])
  prove every p in 0..added { @text(p) != @text(added) } by {
    has_edge(old self, prefix, needle[at], p)
  }

  prove @is_tree()
  proof keeps_fallbacks(old self, self, :boundary)
  proof keeps_fallbacks(old self, self, :escape)
  added
}

// The fallback for the prefix that has one more byte of a needle.
fn Prefixes.next_fallback(self, prefix: Size, needle: [u8], at: Size, rule: Rule) -> Size {
  proved require @is_sound() and at < needle.size and @has(prefix) and @text(prefix) == needle[..at]
  claim @is_longest_tail(result, needle[..at + 1], at + 1, at, rule)

  fallback = if prefix == root { root } else { @advance(@fallback(prefix, rule), needle, at, rule) }
  proof new_fallback(self, prefix, fallback, needle, at, rule)
  fallback
}

pub fn Prefixes.size(self) -> Size { @fallbacks.size }

pub fn Prefixes.fallback(self, prefix: Size, rule: Rule) -> Size { @fallbacks[prefix].under(rule) }

// Returns the prefix after one more byte of a text.
pub fn Prefixes.advance(self, before: Size, text: [u8], at: Size, rule: Rule) -> Size {
  proved require @is_sound()
    and at < text.size
    and @has(before)
    and is_tail(@text(before), text, at, rule)
  claim @is_longest_tail(result, text, at + 1, @text(before).size + 1, rule)

  var prefix = before
  while prefix != root {
    invariant @has(prefix)
      and is_tail(@text(prefix), text, at, rule)
      and @text(prefix).size <= @text(before).size
    invariant @has_no_tail(text, at + 1, @text(prefix).size + 1, @text(before).size + 1, rule)

    proof follow_edge(self, prefix, text, at, rule)
    if @edges.get((prefix, text[at])) is some(next) { return next }
    proof fall_back(self, prefix, text, at, rule)
    proof no_longer_tail(
      self,
      text,
      at,
      @text(@fallback(prefix, rule)).size,
      @text(prefix).size - 1,
      rule,
    )
    prefix = @fallback(prefix, rule)
  }

  if rule.allows_start(text, at) { @edges.get((root, text[at])) else root } else { root }
}

fn Rule.allows_start(self, text: [u8], at: Size) -> Bool {
  require at <= text.size
  claim result == may_start(text, at, self)

  match self {
    :boundary => is_boundary(text, at)
    :escape => at == 0 or ends_with_escape(text[..at])
  }
}

fn ends_with_escape(text: [u8]) -> Bool {
  match text {
    [.., '\\', 'b' | 'f' | 'n' | 'r' | 't'] => true
    [.., '%', a, b] => is_hex(a) and is_hex(b)
    [.., '\\', 'u', a, b, c, d] => is_hex(a) and is_hex(b) and is_hex(c) and is_hex(d)
    else => false
  }
}

fn is_hex(byte: u8) -> Bool { byte.to_digit(16) is not none }

// A boundary is any place that isn't between two ASCII letters or two digits.
pub fn is_boundary(text: [u8], at: Size) -> Bool {
  claim result == not splits(text, at)

  if at == 0 or at >= text.size { return true }
  (before, after) = (text[at - 1], text[at])
  not ((before.is_letter() and after.is_letter()) or (before.is_digit() and after.is_digit()))
}

// The claims above are written in terms of these definitions.

pub spec fn splits(text: [u8], at: Int) -> Bool {
  0 < at < text.size and match text[at - 1] {
    'a'..='z' | 'A'..='Z' => text[at] is 'a'..='z' | 'A'..='Z'
    '0'..='9' => text[at] is '0'..='9'
    else => false
  }
}

pub spec fn has_escape_before(text: [u8], at: Int) -> Bool {
  (text.get(at - 2) == '\\' and text.get(at - 1) is some('b' | 'f' | 'n' | 'r' | 't'))
    or (text.get(at - 3) == '%' and has_hex_pair(text, at - 2))
    or (text.get(at - 6) == '\\'
      and text.get(at - 5) == 'u'
      and has_hex_pair(text, at - 4)
      and has_hex_pair(text, at - 2))
}

spec fn has_hex_pair(text: [u8], at: Int) -> Bool {
  text.get(at) is some('0'..='9' | 'a'..='f' | 'A'..='F')
    and text.get(at + 1) is some('0'..='9' | 'a'..='f' | 'A'..='F')
}

// Either rule allows the start of the text, so that a prefix is its own tail.
spec fn may_start(text: [u8], at: Int, rule: Rule) -> Bool {
  match rule {
    :boundary => not splits(text, at)
    :escape => at == 0 or has_escape_before(text, at)
  }
}

// Whether `part` is a tail of the text up to `end`. The empty text always is.
pub spec fn is_tail(part: [u8], text: [u8], end: Int, rule: Rule) -> Bool {
  appears_at(text, part, end - part.size)
    and (part.is_empty() or may_start(text, end - part.size, rule))
}

pub spec fn Prefixes.has(self, prefix: Int) -> Bool { 0 <= prefix < @fallbacks.size }

pub spec fn Prefixes.text(self, prefix: Int) -> [u8] { @texts.get(prefix) else [] }

pub spec fn Prefixes.spells(self, wholes: [Size], needles: List<[u8]>) -> Bool {
  wholes.size == needles.size
    and every k, whole in wholes { @has(whole) and @text(whole) == needles[k] }
}

// Whether each needle has reached its first `depth` bytes, or all that it has.
spec fn Prefixes.has_starts(self, reached: [Size], needles: [Str], depth: Int) -> Bool {
  depth >= 0 and reached.size == needles.size and every k, needle in needles {
    @has(reached[k]) and @text(reached[k]) == needle.bytes[..min(depth, needle.size)]
  }
}

// Whether no prefix of more than `low` bytes, and at most `high`, is a tail.
pub spec fn Prefixes.has_no_tail(
  self,
  text: [u8],
  end: Int,
  low: Int,
  high: Int,
  rule: Rule,
) -> Bool {
  every p in 0..@fallbacks.size {
    not (low < @text(p).size <= high and is_tail(@text(p), text, end, rule))
  }
}

// Whether this is the longest prefix of at most `limit` bytes that's a tail.
pub spec fn Prefixes.is_longest_tail(
  self,
  prefix: Int,
  text: [u8],
  end: Int,
  limit: Int,
  rule: Rule,
) -> Bool {
  @has(prefix)
    and @text(prefix).size <= limit
    and is_tail(@text(prefix), text, end, rule)
    and @has_no_tail(text, end, @text(prefix).size, limit, rule)
}

pub spec fn Prefixes.is_sound(self) -> Bool {
  opaque

  @is_tree() and @has_fallbacks(:boundary) and @has_fallbacks(:escape)
}

// Each edge adds its byte, one leads to each prefix but the root, and no prefix is there twice.
spec fn Prefixes.is_tree(self) -> Bool {
  0 < @fallbacks.size
    and @texts.size == @fallbacks.size
    and @parents.size == @fallbacks.size
    and @text(root).is_empty()
    and (every (source, byte), target in @edges {
      @has(source) and @has(target) and @text(target) == @text(source) + [byte]
    })
    and (every p in 1..@fallbacks.size { @is_reached(p) })
    and every p in 0..@fallbacks.size {
      every q in 0..p { @text(p) != @text(q) }
    }
}

spec fn Prefixes.is_reached(self, prefix: Int) -> Bool {
  @parents.get(prefix) is some(parent)
    and @text(prefix).last() is some(byte)
    and @edges.get((parent, byte)) == prefix
}

spec fn Prefixes.has_fallbacks(self, rule: Rule) -> Bool {
  every p in 1..@fallbacks.size {
    @fallbacks[p].under(rule) < p
      and @is_longest_tail(
        @fallbacks[p].under(rule),
        @text(p),
        @text(p).size,
        @text(p).size - 1,
        rule,
      )
  }
}

spec fn Prefixes.is_within(self, depth: Int) -> Bool {
  every p in 0..@fallbacks.size { @text(p).size <= depth }
}

spec fn is_rising(numbers: [Size]) -> Bool {
  every j in 0..numbers.size {
    every i in 0..j { numbers[i] < numbers[j] }
  }
}
