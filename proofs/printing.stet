// The mending also protects a list's items that were written as punctuation, which the claims on
// `render` leave out. This says that leaving them out does no harm.

part of audiences

proof fn fewer_parts(text: [u8], all: List<[u8]>, parts: List<[u8]>) {
  require tokens.has_in_order(text, all), is_among(parts, all)
  decreases text.size + all.size
  claim tokens.has_in_order(text, parts)

  if parts.size > 0 and all.size > 0 {
    last = all[all.size - 1]
    rest = all[..all.size - 1]
    if text.ends_with(last) and tokens.has_in_order(text[..text.size - last.size], rest) {
      before = text[..text.size - last.size]
      if is_among(parts, rest) {
        fewer_parts(before, rest, parts)
      } else {
        fewer_parts(before, rest, parts[..parts.size - 1])
      }
    } else {
      fewer_parts(text[..text.size - 1], all, parts)
    }
  }
}
