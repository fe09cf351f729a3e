// Follows a text a byte at a time, and knows the longest prefix of a needle that's a tail of what
// it has read. A text's tail is any ending of it that starts at a boundary.

// Each prefix has a number. `edges` leads to those that are a byte longer, and its fallback is the
// longest other prefix among its tails.
pub type Prefixes { fallbacks: List<Size>, edges: Map<(Size, u8), Size> }

// The empty prefix.
pub const root: Size = 0

// Also returns the prefix that's the whole of each needle.
pub fn Prefixes.of(needles: [Str]) -> (Prefixes, List<Size>) {
  var all = Prefixes { fallbacks: [root], edges: Map() }, reached = List.filled(needles.size, root)

  // A fallback can be any shorter prefix, so the needles grow together, a byte at a time.
  var growing: List<Size> = List.filled_by(needles.size, needle => needle), depth: Size = 0
  loop {
    growing.retain(needle => depth < needles[needle].size)
    if growing.is_empty() { return (all, reached) }

    for needle in growing {
      reached[needle] = all.extend(reached[needle], needles[needle], depth)
    }

    depth += 1
  }
}

// Returns the prefix that has one more byte of a needle, and adds it if it's new.
fn Prefixes.extend(edit self, prefix: Size, needle: [u8], at: Size) -> Size {
  if @edges.get((prefix, needle[at])) is some(known) { return known }

  fallback = if prefix == root { root } else { @advance(@fallback(prefix), needle, at) }
  added = @size()
  @fallbacks.push(fallback)
  @edges[(prefix, needle[at])] = added
  added
}

pub fn Prefixes.size(self) -> Size { @fallbacks.size }

pub fn Prefixes.fallback(self, prefix: Size) -> Size { @fallbacks[prefix] }

// Returns the prefix after one more byte of a text.
pub fn Prefixes.advance(self, before: Size, text: [u8], at: Size) -> Size {
  var prefix = before
  while prefix != root {
    if @edges.get((prefix, text[at])) is some(next) { return next }
    prefix = @fallback(prefix)
  }

  if is_boundary(text, at) { @edges.get((root, text[at])) else root } else { root }
}

// Whether a find may start or end here, which it can't between two ASCII letters or two digits.
pub fn is_boundary(text: [u8], at: Size) -> Bool {
  if at == 0 or at >= text.size { return true }
  (before, after) = (text[at - 1], text[at])
  not ((before.is_letter() and after.is_letter()) or (before.is_digit() and after.is_digit()))
}
