# Reviews

## 2027-01-07, at 8331b11
Below, {x} is an omitted value, {=5} is a shown value with the text "5", and ⟦…⟧ is a clause.

### What I tried
- 60,000 generated documents with nouns, clauses, ties and outside text, against a model of my own.
  Every text and entry agreed.
- 400,000 generated messages of marks, gaps, clauses and lists. None panicked.
- About 170 messages by hand, with amounts, ranges, URLs, quoted prompts, bullets and CR LF.
- 18 shapes of large document at two sizes, 50,000 categories, and outside texts that name each other.
- README.md's examples, a blank noun at run time, and getting untagged text past the compiler. All are right.

### Bugs
**1. A negative amount turns positive if its minus is an en dash.**

| Input | Right answer | The program's |
|-|-|-|
| `{x}: –{=250.00} EUR` | `–250.00 EUR` | `250.00 EUR` |
| `Balance: ⟦{x} ⟧–{=250.00} EUR.` | `Balance: –250.00 EUR.` | `Balance: 250.00 EUR.` |
| `{x}: –5 °C.` | `–5 °C.` | `5 °C.` |
| A list of `⟦{x}: ⟧+{=40}` and `⟦{x}: ⟧–{=250}` | `+40 and –250` | `+40 and 250` |

An en dash (U+2013) is a common minus in typeset and translated wording. README.md drops only dashes
"that have nothing left to separate". This one separates nothing: it touches a number that stays, and
a space sets it off from the gap. The reader gets a wrong figure with no warning. The signs "-" and
"−" (U+2212) are kept.

**2. Time and memory double with each outside text that names the earlier ones.** This is a mail
thread, in which any reply may repeat any value so far. The audience is shown `mail` alone.
```stet
var known: List<Value> = [person.tag("Ann Lee")], thread = List<Message>()
for n in 0..count {
  reply = mail.tag("Reply {n} to Ann Lee").as_outside_text(naming: known)
  thread.push("{reply}")
  known.push(reply)
}
```
| Replies | Building | Rendering | Peak memory |
|-|-|-|-|
| 18 | 0.05 s | 0.1 s | 172 MB |
| 20 | 0.4 s | 0.6 s | 687 MB |
| 21 | 0.6 s | 1.3 s | 1.4 GB |
| 22 | 1.2 s | 2.7 s | 2.7 GB |

The text is right, but it should take milliseconds. README.md says "Name all that the text may have",
and counts a value once each time that it's named, which is 253 short values for 22 replies. I stopped
there. At this rate 26 replies would need over 40 GB.

**3. A stop inside quotes ends the sentence around them, if a gap follows.**

| Input | Right answer | The program's |
|-|-|-|
| `If you see "Are you sure?"⟦ on {x}⟧, press Yes.` | `If you see "Are you sure?", press Yes.` | `If you see "Are you sure?" Press Yes.` |
| `Did the screen say "Payment failed."⟦ on {x}⟧?` | `Did the screen say "Payment failed."?` | `Did the screen say "Payment failed."` |
| `Expected "."⟦ in {x}⟧, got ";".` | `Expected ".", got ";".` | `Expected "." Got ";".` |

The comma still has something to separate, the "?" still ends a question, and no capital was lost.
The first two come out right if the quoted words are a shown value, and the first does in guillemets.

### Gaps for the owner to decide
README.md or NOTES.md allows each of these, but each could hurt a user. I saw them all.
- **Should a value be found after an escape?** A withheld "Ann Lee" is printed whole from the JSON
  `refused\nAnn Lee`, and "4417" from the URL `card%204417`, since the escapes end in a letter and a
  digit. So is "DE89" from `IBANDE89`, and "4417" from `004417`. The withheld list has no entry.
- **Should a value be sought without the spaces around it?** A name that's tagged "Ann Lee ", as a form
  may send it, isn't found in "Ann Lee.", which is printed.
- **Should README.md warn that a replacement can give its value away?** It warns only of readers who
  write the text. But with an omitted room number 404, anyone can read "[omitted] Not Found".
- **Should the value that an outside text names win a tie?** In a document that has account 77, the
  text "case 77", which names case 77, gets the account's stand-in, and so points to the wrong thing.
- **Should nouns that can read alike share a count?** Two different values both read:
  - "ref 1 5", with the nouns "ref" and "ref 1", if a 5 follows the first noun's stand-in
  - "The fraud case 1", with the nouns "case" and "fraud case", if the wording has the first "fraud"
  - "réf 1", if the nouns differ only in how the accent is encoded, or by a zero-width space
- **Should more be kept off a number?** A masked `{sum}.00` reads as an amount, "reference 1.00".
  `Paid {x}.{=50}` leaves "Paid .50", the row `{=1},{x},{=500}` leaves "1,500", and
  `Rows {=3}–{x}, {=9} failed.` leaves a range that was never written, "Rows 3– 9 failed."
