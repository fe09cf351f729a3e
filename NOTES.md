# Notes

## Open questions
- **Does a list's item stay if it was empty to begin with?** No. Nothing was omitted from it, but it
  can't be seen, so it gets no separator.
- **Does a list with no item left take the marks that touch it?** Yes, since it counts as an omitted
  value. The other reading is that they touch the edge of a lost clause, its first or last item.
- **What if a list's item is only a sign, and touches an omitted value outside the list?** It stays,
  as in "Pay in $ and €{x}", since taking it would strand the "and". An item that has more gives it up.
- **Does a stop inside brackets end the sentence?** Only if a space and a lost capital come after it,
  since "(see b, etc.)" needs another. So `"(See b.) {x}."` leaves "(See b.)." Putting the stop in a clause avoids it.
- **Can I see an item that's only a shown value or a general phrase with no text?** It counts as seen
  and gets its separator, as in "a,  and b", since what stays is decided by categories alone.
- **Should a label go with its omitted value?** Today only its comma does, so
  `"Sender: {x}, recipient: Bo"` leaves "Sender: recipient: Bo". Putting the label in a clause avoids it.
- **Should a dot or a hyphen go with the omitted value that it touches?** Today only signs do, so
  `"Type .{x} is banned"` leaves "Type . is banned", and `"{x}-{y}"` leaves "-". A clause avoids it.
- **Which other marks should be mended?** Today `¿`, `¡` and the commas and stops of Arabic and Hindi
  are read as words, and stay. So are `1)` and `##` at the start of a line: `"1) {x}: c"` leaves "1): c".
- **Should a stand-in be kept from more than a digit?** Today `"{sum}.00"` gives "amount 1.00", which
  can read as a number. The alternative is a space there too, or stand-ins in brackets.
- **Should a name that's spelled like a word get a lost capital?** It does, so "open() failed" can
  become "Open() failed". Putting the name in backticks, or tagging it, avoids it.

## Rules that must always hold
1. A value that's withheld from me puts none of its characters in my version.
2. If my policy doesn't mention a category, I don't see its values.
3. Throughout a document, equal values have the same stand-in, and different values never share one.
4. A clause that depends on an omitted value disappears whole, and no other wording is lost.
   The sign or possessive of an omitted value counts as punctuation.
5. Every value in the document is either in my version as written, or on its list of withheld values.
6. An omission leaves no stray punctuation, and mending it never changes a value that I'm shown.
7. A list has separators only between the items that I can see.

## Other rules
- An omitted value that isn't in any clause goes alone, and the punctuation around it is mended.
- Two values are equal if they have the same category and exactly the same text.
- Audiences don't share stand-ins. Each version counts from 1.
- Stand-ins are numbered for each category in order of appearance, counting only what the version prints.
- A space is put between a stand-in and a digit that follows it directly, so "account 1" can't read as "account 12".
- Nothing is escaped or searched. A secret that's also in the wording, or inside a shown value, is printed there.
- `depends_on` looks only at whether the policy omits the value, and doesn't put it on the withheld list.
- A clause with nothing left in it disappears too, and a list that was empty to begin with counts as omitted.
- A list's item from which nothing was omitted stays, even if it's only punctuation or whitespace, and the mending leaves that punctuation alone. An empty clause in it isn't an omission, but an empty list is.
- A list's item is mended at its edges as a line is at its ends, so its own marks never replace a separator.
- Of two pauses that meet at a gap, a semicolon beats a colon, a colon a dash, and a dash a comma. A full stop beats all.
- An `'s` runs on into a longer word if a letter, a digit, an accent or `_` is printed right after it.
- Mending stays within a line and those that continue it. An emptied line goes with its `-`, `*` or `•` and any punctuation that doesn't move up, but a numbered item keeps its number.
- A pause doesn't move up if it would be stray there: if only omissions follow it on its own line, or in the rest of its paragraph.
- Brackets, quotes and the end of a list's item are mended across the break before a continuing line, so a pair that's emptied there goes.
- A line break at the start of a lost clause or list, and whitespace at its end, still separate the text around it. Unusual whitespace there, such as a no-break space, becomes a space.
- If an omission takes a sentence's capital, or its opening words up to a comma, the next word is capitalized. That's never done to a value, a stand-in, a name such as "iPhone" or "config.yaml" (a hyphen doesn't make one), or a word whose brackets or quotes open after the gap.
- A sentence's capital is its first letter as written, past any spaces, opening brackets and quotes. It can be in a list's first item, but a capital in a later item isn't passed on.
- A straight quote with a space on both sides is never read as opening, so `" {x} "` leaves its quotes. Curly ones go.
- A straight quote with no space before it opens if text or a gap comes right after it, and another like it follows on the line. It doesn't if it could close the quotation that's open, or be an apostrophe or an inch mark, as any can that follows a value.
- An emptied pair is two brackets, `<` and `>`, or two single quotes, double quotes or guillemets, so `({x}")` leaves `(")`.
- Guillemets can face either way, as in «a» and »a«. They're mended as brackets are.
- An opening bracket or quote that nothing later in its message closes is read as a word, so `(<{x})` leaves `(<)`. So is the `>` of an arrow.
- A stop or a pause at the end of emptied quotes moves out of them, unless there's already one after them.
- A stop at the end of a shown value takes the place of a full stop, or of the same mark, after a gap. Any other stop stays, unless a space and a lost capital come between. A pause always stays.
- In the wording, a dot that doesn't run into a word counts as a full stop, unless README.md calls its word an abbreviation. "E.g." is one, but "5p.m." and "Co." right after a shown "Tel" aren't whole words.
- The first thing that's lost after an abbreviation decides whether it ends its sentence, even past a pause, brackets or quotes. A list's lost item counts, and an empty clause doesn't.
- Only "." and "。" would double an abbreviation's dot. An ellipsis stays, as "?" does.
- A category's name can't be blank. Making one that is panics.
