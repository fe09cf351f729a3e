# Notes

There are no open questions.

## Rules that must always hold
These are in the words of someone who reads a version.

1. A value that's withheld from me puts none of its characters in my version. The version may depend
   on where it's found in outside text, and on nothing more about its characters.
2. If my policy doesn't mention a category, I don't see its values.
3. Throughout a document, equal values have the same stand-in, and different values never share one.
   It's spelled alike in my text, in outside text and on my withheld list.
4. A clause that depends on an omitted value disappears whole, and no other wording is lost.
   The sign or possessive of an omitted value counts as punctuation.
   A "!" or "…" that's dropped after a gap breaks this. See [Known limits](README.md#known-limits).
5. Every value in the document is either in my version as written, or on its list of withheld values.
   In outside text that I'm shown, every replacement is on that list, and nothing else changes.
6. An omission leaves no stray punctuation, and mending it never changes a value that I'm shown.
   A mark that's kept after an abbreviation isn't stray, and nor is a list's separator after a stop.
   Some quotes, dashes and other marks break this. See [Known limits](README.md#known-limits).
7. A list has separators only between the items that I can see.
   An item that's down to its bullet breaks this. See [Known limits](README.md#known-limits).
8. No value of the document that my policy withholds can be found in the parts of outside text that
   reach me unreplaced, even if an escape comes before it or it was tagged with spaces around it.
   [Outside text](README.md#outside-text) says what counts as found.
9. A number that I'm shown keeps its minus, and a lost list item never joins text that its whitespace
   kept apart. [Minus signs](README.md#minus-signs) says which dashes count as one.

## Other rules
Neither SPEC.md nor README.md gives these. The terms are README.md's, and `x` is an omitted value.

### Values and stand-ins
- Two values are equal if they have the same category and exactly the same text.
- Audiences don't share stand-ins. Each version counts from 1 for each noun, in order of appearance, and counts only what it prints.
- A category that's masked without a noun has its name for one, and so shares a count with any that's given that name as its noun.
- Two nouns are the same only if they have exactly the same text, so "Konto" and "konto" each count from 1.
- A space is put between a stand-in and a digit that follows it directly, so "account 1" can't read as "account 12". Nothing else is kept off it, so `"{sum}.00"` gives "amount 1.00".
- Making a category with a blank name, or a blank noun, panics unless the compiler has already refused it.

### Outside text
- Nothing is escaped, so outside text that says "[account 1]" itself reads like a replacement.
- Of values with the same text and treatment that are all only named or depended on, the first in the document is the one that's found. Named values stand where their outside text does, in the order given, and a clause's `depends_on` come after its body.
- Each outside text is searched alone. A value that's spread over two isn't found, and a letter of the wording beside one doesn't stop a find.
- The blank characters are whitespace of any script, and the zero-width ones. A value is blank if it has no others.
- Marking outside text again adds to the values that it names. Those are sought even if the outside text is itself only named or depended on.

### Clauses and lists
- `depends_on` loses its clause only if the policy omits the value, which is on the withheld list only where it's printed or found.
- A clause with nothing left in it disappears too, and a list that was empty to begin with counts as omitted.
- A list's item from which nothing was omitted stays, even if it's only punctuation or whitespace, and the mending leaves that punctuation alone. An empty clause in it isn't an omission, but an empty list is.
- A list's item that was empty to begin with gets no separator. One that's only a shown value or a general phrase with no text does, as in "a,  and b".
- A list's item is mended at its edges as a line is at its ends, so its own marks never replace a separator.

### Whitespace and lines
- A line break at the start of a lost clause, list or item, and whitespace at its end, still separate the text around it. Unusual whitespace there, such as a no-break space, becomes a space.
- Each item of a list with none left leaves that whitespace too. But between two items that are left, a separator that isn't empty stands alone.
- A lost item's whitespace is closed up as a lost clause's is, but a pause that ends the line before it stays, and so does a mark that starts the next item. `"Errors: {list(["{x}\n", "b"])}"` leaves `"Errors:\nb"`.
- Mending stays within a line and those that continue it. An emptied line goes with its `-`, `*` or `•` and any punctuation that doesn't move up, but a numbered item keeps its number.

### Wrapped lines
- A line gains no pause from one that continues it if omissions take all that followed the pause on its own line, or in its paragraph, since it would be stray.
- A line whose lost clause is inside brackets doesn't continue another, so `"Failed\n({clause("on {x}")}). Retry."` loses its stop.
- A pause goes with a gap at the end of a wrapped line, before any mark moves up. So `"Tried a, {x},\nand c."` leaves `"Tried a\nand c."`, and `"Tried: {x}\n{clause("or {x}")}, b"` leaves `"Tried,\nb"`.
- A pause stays if the lines that continue it are lost and have no mark, so `"Tried a,\n{clause("then {x}")}"` leaves "Tried a,".
- A lost clause that begins with a list can continue a line, going by its first item's letter. A lost list by itself counts as a value, and can't.
- Brackets, quotes and the end of a list's item are mended across the break before a continuing line, so a pair that's emptied there goes.

### Pauses and stops
- Of two pauses that meet at a gap, a semicolon beats a colon, a colon a dash, and a dash a comma. A full stop beats all.
- A stop inside brackets ends the sentence only if a space and a lost capital come after it, so `"(See b.) {x}."` leaves "(See b.)."
- A stop at the end of a shown value takes the place of a full stop, or of the same mark, after a gap. Any other stop stays, unless a space and a lost capital come between. A pause always stays.
- `¿`, `¡` and the commas and stops of Arabic and Hindi are read as words, and stay. So are `1)` and `##` at the start of a line.

### Abbreviations
- In the wording, a dot that doesn't run into a word counts as a full stop, unless README.md calls its word an abbreviation. "E.g." is one, but "5p.m." and "Co." right after a shown "Tel" aren't whole words.
- The first thing that's lost after an abbreviation decides whether it ends its sentence, even past a pause, brackets or quotes. A list's lost item counts, and an empty clause doesn't.
- Only "." and "。" would double an abbreviation's dot. An ellipsis stays, as "?" does.

### Capitals
- If an omission takes a sentence's capital, or its opening words up to a comma, the next word is capitalized. That's never done to a value, a stand-in, a name such as "iPhone" or "config.yaml" (a hyphen doesn't make one), or a word whose brackets or quotes open after the gap. A name that's spelled like a word does get it, so "open()" can become "Open()".
- A sentence's capital is its first letter as written, past any spaces, opening brackets and quotes. It can be in a list's first item, but a capital in a later item isn't passed on.
- A lost item passes its sentence's capital on past its own line break.

### Brackets and quotes
- An emptied pair is two brackets, `<` and `>`, or two single quotes, double quotes or guillemets, so `({x}")` leaves `(")`.
- A straight quote with a space on both sides is never read as opening, so `" {x} "` leaves its quotes. Curly ones go.
- A straight quote with no space before it opens if text or a gap comes right after it, and another like it follows on the line. It doesn't if it could close the quotation that's open, or be an apostrophe or an inch mark, as any can that follows a value.
- Guillemets can face either way, as in «a» and »a«. They're mended as brackets are.
- An opening bracket or quote that nothing later in its message closes is read as a word, so `(<{x})` leaves `(<)`. So is the `>` of an arrow.
- A stop or a pause at the end of emptied quotes moves out of them, unless there's already one after them.

### Signs and possessives
- An `'s` runs on into a longer word if a letter, a digit, an accent or `_` is printed right after it.
- A dot or a hyphen doesn't go with the omitted value that it touches, so `"{x}-{x}"` leaves "-".
- A list with no item left takes the signs that touch it, as an omitted value does.
- A list's item that's only a sign stays even if it touches an omitted value outside the list, as in "Pay in $ and €{x}". An item that has more gives its sign up.

### Minus signs and ranges
- The number after a minus starts with a numeral of any script, such as "5" or "½", or with a point and then one.
- A range's dash or colon also goes with a value that's lost with its clause, and isn't itself omitted. So `"Rows {a}, {clause("{x} at {b}")}–{c}"` leaves "Rows 3, 9".
- A list's separator, a mark between two lists that both have items left, and one at an item's edge aren't directly between two values.
- Whitespace, even a shown value's own, or a pause is enough to keep text apart where a range's dash goes, so `"{a},{x}–{b}"` leaves "3,9". A symbol isn't, so `"rows={x}–{b}"` leaves "rows=–9".
