# Reviews

## 2027-01-07, at 8331b11
Below, {x} is an omitted value, {=5} is a shown value with the text "5", and ⟦…⟧ is a clause.

### What I tried
- 60,000 generated documents with nouns, clauses, ties and outside text, against a model of my own.
  Every text and entry agreed.
- 400,000 generated messages of marks, gaps, clauses and lists. None panicked.
- About 170 messages by hand, with amounts, ranges, URLs, quoted prompts, bullets and CR LF.
- 18 shapes of large document at two sizes, 50,000 categories, and outside texts that name each other.
- README.md's examples, a blank noun at run time, and getting untagged text past the compiler. All are right.

### Bugs
**1. A negative amount turns positive if its minus is an en dash.**

| Input | Right answer | The program's |
|-|-|-|
| `{x}: –{=250.00} EUR` | `–250.00 EUR` | `250.00 EUR` |
| `Balance: ⟦{x} ⟧–{=250.00} EUR.` | `Balance: –250.00 EUR.` | `Balance: 250.00 EUR.` |
| `{x}: –5 °C.` | `–5 °C.` | `5 °C.` |
| A list of `⟦{x}: ⟧+{=40}` and `⟦{x}: ⟧–{=250}` | `+40 and –250` | `+40 and 250` |

An en dash (U+2013) is a common minus in typeset and translated wording. README.md drops only dashes
"that have nothing left to separate". This one separates nothing: it touches a number that stays, and
a space sets it off from the gap. The reader gets a wrong figure with no warning. The signs "-" and
"−" (U+2212) are kept.

**2. Time and memory double with each outside text that names the earlier ones.** This is a mail
thread, in which any reply may repeat any value so far. The audience is shown `mail` alone.
```stet
var known: List<Value> = [person.tag("Ann Lee")], thread = List<Message>()
for n in 0..count {
  reply = mail.tag("Reply {n} to Ann Lee").as_outside_text(naming: known)
  thread.push("{reply}")
  known.push(reply)
}
```
| Replies | Building | Rendering | Peak memory |
|-|-|-|-|
| 18 | 0.05 s | 0.1 s | 172 MB |
| 20 | 0.4 s | 0.6 s | 687 MB |
| 21 | 0.6 s | 1.3 s | 1.4 GB |
| 22 | 1.2 s | 2.7 s | 2.7 GB |

The text is right, but it should take milliseconds. README.md says "Name all that the text may have",
and counts a value once each time that it's named, which is 253 short values for 22 replies. I stopped
there. At this rate 26 replies would need over 40 GB.

**3. A stop inside quotes ends the sentence around them, if a gap follows.**

| Input | Right answer | The program's |
|-|-|-|
| `If you see "Are you sure?"⟦ on {x}⟧, press Yes.` | `If you see "Are you sure?", press Yes.` | `If you see "Are you sure?" Press Yes.` |
| `Did the screen say "Payment failed."⟦ on {x}⟧?` | `Did the screen say "Payment failed."?` | `Did the screen say "Payment failed."` |
| `Expected "."⟦ in {x}⟧, got ";".` | `Expected ".", got ";".` | `Expected "." Got ";".` |

The comma still has something to separate, the "?" still ends a question, and no capital was lost.
The first two come out right if the quoted words are a shown value, and the first does in guillemets.

### Gaps for the owner to decide
README.md or NOTES.md allows each of these, but each could hurt a user. I saw them all.
- **Should a value be found after an escape?** A withheld "Ann Lee" is printed whole from the JSON
  `refused\nAnn Lee`, and "4417" from the URL `card%204417`, since the escapes end in a letter and a
  digit. So is "DE89" from `IBANDE89`, and "4417" from `004417`. The withheld list has no entry.
- **Should a value be sought without the spaces around it?** A name that's tagged "Ann Lee ", as a form
  may send it, isn't found in "Ann Lee.", which is printed.
- **Should README.md warn that a replacement can give its value away?** It warns only of readers who
  write the text. But with an omitted room number 404, anyone can read "[omitted] Not Found".
- **Should the value that an outside text names win a tie?** In a document that has account 77, the
  text "case 77", which names case 77, gets the account's stand-in, and so points to the wrong thing.
- **Should nouns that can read alike share a count?** Two different values both read:
  - "ref 1 5", with the nouns "ref" and "ref 1", if a 5 follows the first noun's stand-in
  - "The fraud case 1", with the nouns "case" and "fraud case", if the wording has the first "fraud"
  - "réf 1", if the nouns differ only in how the accent is encoded, or by a zero-width space
- **Should more be kept off a number?** A masked `{sum}.00` reads as an amount, "reference 1.00".
  `Paid {x}.{=50}` leaves "Paid .50", the row `{=1},{x},{=500}` leaves "1,500", and
  `Rows {=3}–{x}, {=9} failed.` leaves a range that was never written, "Rows 3– 9 failed."

## 2027-01-08, at 33240fe
This looks where the review above didn't. The code hasn't changed since, so that review's bugs are still
open. The notation is the same, and `\n` is a line break. A list is written as its call.

### What I tried
- 290,000 real texts, mostly programs' messages and their translations. With nothing omitted, each came out
  as written. Then I put a lost aside after each word (1.8 million), and an omitted value in the place of
  each `%s` and `%d` (150,000), and read samples of the odd answers. None panicked.
- 300,000 generated lists with 21 pairs of separators, each against the same list without its loss.
- About 180 messages by hand, with other bullets, American quotes, tables, commands and conditions.
- A caller's own `Part`, an empty document, invisible values, and printing a whole `Version`, which doesn't compile.
- Clauses nested 20,000 deep, a withheld value of 33 MB, and messages and names that grow in a loop.

### Bugs
**1. A list's lost item takes its whitespace along, so two numbers become one.**

| Input | Right answer | The program's |
|-|-|-|
| `{list(["Paid {=250}", "fee {x}\n"], ", ")}{=12} items left` | `Paid 250\n12 items left` | `Paid 25012 items left` |
| `{list(["a", "b on {x} "])}failed` | `a failed` | `afailed` |
| `Errors:{list(["\n{x}", "b"])}` | `Errors:\nb` | `Errors:b` |

README.md says that each item is a clause, and NOTES.md that a line break at a lost clause's start, and
whitespace at its end, "still separate the text around it". They do for `Paid {=250}⟦, fee {x}\n⟧{=12}`,
and for a list that's lost whole.

**2. A "!" that negates, or a "…" that shortens a value, is dropped after a gap.**

| Input | Right answer | The program's |
|-|-|-|
| `{x}: !({=paid}) is required.` | `!(paid) is required.` | `(paid) is required.` |
| `Rule ({x}, !({=a}))` | `Rule (!(a))` | `Rule ((a))` |
| `Declined. ⟦{x} ⟧…{=4417} expired.` | `Declined. …4417 expired.` | `Declined. 4417 expired.` |

The first two say the opposite of what was written, and in the third a card's last digits read as a whole
number. Neither mark ends a sentence: each has a space before it, and touches what stays. `!{=ready}` and
`...{=4417}` keep theirs. This is like the earlier bug 1, but these marks are stops and not dashes.

**3. After a dash that opens a line, an omission leaves the line starting with a colon.**

| Input | Right answer | The program's |
|-|-|-|
| `– {=db1}: up\n– {x}: down` | `– db1: up\n– down` | `– db1: up\n: down` |
| `— {x}: Hello` | `— Hello` | `: Hello` |
| `Failed. – {x}: down` | `Failed. – down` | `Failed.: down` |

An en dash is a usual bullet in typeset and German text. The dash, which was in its place, is lost, and the
colon that's kept has nothing before it, against rule 6. With "-" for the bullet, the answer is right.
The proof leaves these lines out, as it takes the dash for a stray mark.

**4. A comma is doubled where commas go inside quotes, as in American style.**

| Input | Right answer | The program's |
|-|-|-|
| `The states are "{=open}," "{x}," and "{=closed}."` | `The states are "open," and "closed."` | `The states are "open,", and "closed."` |
| `The states are "{=open}," "{x}."` | `The states are "open."`, or `"open".` | `The states are "open,".` |

The comma that's left over has nothing to separate, against rule 6. Curly quotes do the same. NOTES.md
expects this style, since it moves such a mark out of emptied quotes. The proof leaves these lines out too.

**5. A list keeps the separator for an item that's down to its "•" or "*".**

| Input | Right answer | The program's |
|-|-|-|
| `Ask:\n{list(["• {=Ann}", "• ⟦{x}⟧"], " or\n")}` | `Ask:\n• Ann` | `Ask:\n• Ann or` |
| `Sent⟦ to:\n{list(["* ⟦{x}⟧", "* ⟦{x}⟧"], "\n")}⟧` | `Sent` | `Sent to:` |

The reader sees nothing of the item, so rule 7 allows no separator for it, and a list with no item left
takes its clause along. Both are right with "-" for the bullet.

**6. A comma is lost after some straight quotes that have no space before them, as in Chinese.**

| Input | Right answer | The program's |
|-|-|-|
| `用户{=Ann}"已停用"⟦（{x}）⟧，请联系"客服"。` | `用户Ann"已停用"，请联系"客服"。` | `用户Ann"已停用"请联系"客服"。` |
| `期望"]"⟦（{x}）⟧，但发现"{=a}"。` | `期望"]"，但发现"a"。` | `期望"]"但发现"a"。` |

Only an aside was lost, and the comma still separates the sentence's two halves. The second has the shape
of a real program's message, and is right if a space comes before its first quote.

### Gaps for the owner to decide
README.md or NOTES.md allows each of these, but each could hurt a user. I saw them all.
- **Should an emptied heading or column leave a trace?** What's left can read as someone else's.
  `- {=Ann}:\n  paid\n- {x}:\n  owes 500` gives `- Ann:\n  paid\n  owes 500`. Under the tab-separated
  headings name, debit and credit, `{=Ann}\t{x}\t{=500}` gives `Ann\t500`, so a credit reads as a debit.
- **Should README.md warn against a bare value in a command or an address?** What's left can be another
  one that works. `rm -rf /data/{x}/{x}` gives `rm -rf /data//`, and `{=ann}@{x}.{=com}` gives `ann.com`.
- **Should a find be allowed to split two letters that aren't both ASCII?** An omitted "Ann" turns
  "Annäherung" into "[omitted]äherung", which gives the name away. With a masked "Bo", someone else who's
  called "Bošnjak" reads as "[account 1]šnjak". In Cyrillic, a short name is found inside any word.
- **Should these marks go with their gap?** `{x}:{=12}: bad line` leaves ":12: bad line",
  `Payment failed -⟦ {x}⟧.` leaves "Payment failed -.", and the Turkish `'{x}'ı` leaves `''ı`.
- **Should these cost less, or README.md warn of them?**
  - Naming one roster of 3,000 people on each of 3,000 outside texts takes 3.6 s and 2.6 GB. Naming it
    on just one would do, but README.md says "Name all that the text may have".
  - An omitted value of 33 MB takes 8 s and 1.7 GB to render, if 8 bytes of outside text are shown,
    though it can't fit in them. Without the mark, it takes 6 ms.
  - Building a message by `m = "{m}, {value}"`, and not by `add`, takes 0.6 s for 5,000 values and 15 s
    for 20,000.
