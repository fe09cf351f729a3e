# Messages for Different Audiences

This Stet package words one message for several readers, such as a customer, a support agent and the
public. You write the message once, and tag each value in it with a category. Each audience has a policy
that shows, masks, generalizes or omits each category. The package then renders that audience's version,
with consistent stand-ins such as "account 2", clean punctuation around what's missing, and a list of
what was withheld.

Its rules on withholding are [proved](#whats-proved), while much of its punctuation is
[only tested](#whats-only-tested). Read its [known limits](#known-limits) before you rely on it.

## Getting started
In your own project, run `stet add DIR local/audiences`, where DIR is this folder. Then save this
program as example.stet, and run it with `stet run example.stet`.

```stet
import local/audiences { Audience, Category, Message, clause, render }

const person = Category("person")
const account = Category("account")
const host = Category("host")

fn main() {
  name = person.tag("Ann Lee")
  source = account.tag("DE89 3704")
  target = account.tag("GB29 6016")
  server = host.tag("ledger-3")

  report: List<Message> = [
    "{name}, the transfer from {source} to {target} failed{clause(" on {server}")}.",
    "Nothing was taken from {source} ({name}).",
  ]

  customer = Audience("customer", [(person, :show), (account, :show)])
  public = Audience("public", [(account, :mask), (host, :generalize("a server"))])

  Console.print(render(report, customer).text())
  version = render(report, public)
  Console.print(version.text())
  Console.print("{version.withheld[1]}")
}
```
```text
Ann Lee, the transfer from DE89 3704 to GB29 6016 failed.
Nothing was taken from DE89 3704 (Ann Lee).
The transfer from account 1 to account 2 failed on a server.
Nothing was taken from account 1.
account: masked as account 1
```

A policy omits any category that it doesn't list. So the customer loses the clause about the host, and
the public loses the name, along with its comma and its brackets.

For a longer example with three audiences, run `stet run demo/main.stet` in this folder.

## Writing a message
A string literal becomes a `Message` wherever one is expected. Its own text is its *wording*, which
everyone sees. It can interpolate values and other messages but not plain text, so a value that you
forget to tag is a compile error.

| Call | What it does |
|-|-|
| `category.tag(text)` | Makes a `Value`. |
| `value.described_as(text)` | Gives a value its own general wording, such as "a large amount". Audiences that generalize it see this, so don't cut it from the value. |
| `value.as_outside_text(naming: [value])` | Marks text that you didn't write, so that withheld values are replaced in it. See [Outside text](#outside-text). |
| `clause(message)` | Makes a part that disappears whole if one of its values is omitted. A clause inside it can go alone. |
| `clause(message, depends_on: [value])` | The same, for a value that the clause refers to but doesn't print. |
| `list(items, last_separator, separator)` | Joins the items that are left, by default as "a, b and c". Each item is a clause, and is also lost if omissions leave it only whitespace, commas, colons, semicolons, dashes, marks that end a sentence, brackets or quotes. A list with no item left counts as an omitted value. |
| `untagged(text)` | Makes wording from text at run time, such as a translation. Everyone sees it. |
| `message.add(more)` | Appends to a message. |

To interpolate a type of your own, implement the trait `Part` for it.

## Rendering it
`Audience(name, policy)` takes a treatment for each category.

| Treatment | The audience sees |
|-|-|
| `:show` | The value, exactly as it was tagged, apart from the replacements in outside text. |
| `:mask` | A stand-in, such as "account 2". |
| `:mask_as("Konto")` | A stand-in with this noun, such as "Konto 2". See [Nouns for stand-ins](#nouns-for-stand-ins). |
| `:generalize("an account")` | The value's own description, or else this phrase. |
| `:omit` | Nothing. **This is what a category gets if the policy doesn't list it.** |

`render(document, audience)` takes a list of messages that share their stand-ins, and returns a
`Version`. Its `messages` has the text of each, and `text()` joins them into lines. Its `withheld`
has an entry for each place where a value wasn't shown, with the index of the `message`, the `value`
and its `fate`: `:masked(stand_in)`, `:generalized(phrase)`, `:omitted` or `:removed_with_clause`.
The list is for you and not for the audience, as it tells what kinds of thing were left out.
Printing an entry doesn't print the value, which only `entry.value.expose()` returns.

## Nouns for stand-ins
A stand-in has its category's name, unless the audience's policy gives it a noun.

```stet
import local/audiences { Audience, Category, Message, render }

const fraud_case = Category("fraud_case")
const account = Category("account")

fn main() {
  report: List<Message> = ["Under {fraud_case.tag("FC-77")}, we froze {account.tag("DE89")}."]
  support = Audience("support", [(fraud_case, :mask), (account, :mask)])
  customer = Audience("customer", [(fraud_case, :mask_as("reference")), (account, :mask)])

  Console.print(render(report, support).text())
  version = render(report, customer)
  Console.print(version.text())
  Console.print("{version.withheld[0]}")
}
```
```text
Under fraud_case 1, we froze account 1.
Under reference 1, we froze account 1.
fraud_case: masked as reference 1
```

A noun is any text that isn't blank. It's printed exactly as given, in messages, in outside text and
on the withheld list, so it gets no capital and is never mended or searched. An entry's `stand_in`
has it as `noun`, which is none for plain `:mask`.

Categories that print the same noun share one count, so that different values never read alike. If
the customer called accounts "reference" too, they'd read "Under reference 1, we froze reference 2."

## Outside text
Text that you didn't write, such as a bank's answer, may repeat the values that you withhold. Mark it,
and they're replaced in it.

```stet
import local/audiences { Audience, Category, Message, render }

const person = Category("person")
const account = Category("account")
const error = Category("error")

fn main() {
  source = account.tag("DE89 3704")
  owner = person.tag("Ann Lee")
  answer = error.tag("no funds in DE89 3704 (Ann Lee's)").as_outside_text(naming: [owner])
  report: List<Message> = ["The transfer from {source} failed.", "The bank said: {answer}"]

  version = render(report, Audience("support", [(account, :mask), (error, :show)]))
  Console.print(version.text())
  Console.print("{version.withheld[1]}")
}
```
```text
The transfer from account 1 failed.
The bank said: no funds in [account 1] ([omitted]'s)
account: masked as account 1, found in error
```

Wherever outside text is shown, it's searched for every value of the document whose category the
audience doesn't show, unless that value is blank. That includes values in later messages and lost
clauses, those in `depends_on`, other outside texts, and those that any outside text has in `naming`,
which is optional. An audience that isn't shown outside text gets it as it would any value, and the
mark doesn't affect equality. Wording and unmarked values are never searched.

A value is found where its exact characters stand, unless that would split two ASCII letters or two
ASCII digits at either end. So "4417" is found in "acct4417", but not in "44170".
- A value is sought without the blank characters at its two ends, and only that much is replaced. It
  keeps them for equality, where it's shown, and on the withheld list.
- A find may also start right after an escape, as in `refused\nAnn Lee` and `card%204417`. That's `\b`,
  `\f`, `\n`, `\r`, `\t`, `\u` and four hex digits, or `%` and two. The escape is kept, and nothing is decoded.
- A find becomes the value's stand-in, its general wording or "omitted", in square brackets. Every
  other character stays, no clause or list item is lost, and replacements aren't searched again.
- A find that lies wholly inside a longer one is ignored. Those that partly overlap are each replaced.
- If several values are sought by the same text, omitting beats generalizing, which beats masking. Then
  the first that's written in the document wins, before any that's only named or depended on.
- Each replacement has an entry on the withheld list, whose `found_in` is the outside text's
  category. A named value that's never found gets no entry and no number.

The search has these limits, and three more under [Known limits](#known-limits):
- **Other spellings aren't found,** such as "DE893704", "ANN LEE" or a name that's wrapped over two lines.
- **A value that runs on from a word or a number isn't found,** such as "DE89" in `IBANDE89`, or "4417"
  in `004417`.
- **Values that the document doesn't know aren't found.** Name all that the text may have.
- **Whoever writes outside text and then reads the version can test a guess,** since a right one is
  replaced. Don't show such text to the people who can choose it.

## Mending
Around an omission, the package closes up spaces, and drops commas, colons, dashes and full stops
that have nothing left to separate, along with emptied brackets, quotes and lines. This is called
*mending*. It knows no grammar, so put the words and commas that belong to a value in its clause.
`"Sent to {name}."` would leave "Sent to.", where `"Sent{clause(" to {name}")}."` leaves "Sent."

The rest of this section gives the fine points. A *gap* is the place where something was lost. A *pause*
is a comma, a colon, a semicolon or a dash, and a *stop* is a mark that ends a sentence.

### Labels
A label goes with its value only if they share a clause or a list's item, so
`"Sender: {sender}, recipient: {recipient}"` can leave "Sender: recipient: Bo". Write a row of labeled
fields as a list, `list(["Sender: {sender}", "recipient: {recipient}"], ", ")`, which leaves
"Recipient: Bo".

### Signs and possessives
An omitted value takes along a mark of the wording that touches it, with no space between: one
currency symbol, `#` or `@` before it, and one currency symbol, `%` or possessive `'s` or `’s` after
it. So `"Order #{id} was refunded (${sum})."` leaves "Order was refunded." That's the limit. Any
other symbol stays, as do the "US" of `"US${sum}"`, an `'s` that runs on into a longer word, and a
mark that a space sets off or that touches the edge of a lost clause. Put those in the value's clause.
Nothing is ever taken from a shown value, a stand-in or a general phrase.

### Minus signs
An en dash is a minus if, as written, it starts a line or a list's item, or follows whitespace or an
opening bracket or quote, and a number or a printed value comes right after it, with or without a
currency symbol. A minus stays, as "-" does, so `"{name}: –{sum} EUR"` leaves "–250.00 EUR".

That's the limit. Any other en dash is punctuation, and can go with an omission, as it does in
`"{name}:–{sum}"`, `"{name}: – {sum}"` and `"{name}: –US${sum}"`. To be sure of a sign, tag it with its number.

### Ranges
An en dash that's written directly between two values, with no space, goes if either is omitted, and
such a colon goes if both are. So `"Rows {a}, {b}–{c} failed."` can leave "Rows 3, 9 failed.", and
`"Host {host}:{port} is down."` can leave "Host is down." One is kept where printed text would otherwise
run together, so `"{a}–{b}–{c}"` can leave "3–9".

That's the limit. A dash with wording or a sign beside it, as in `"{low}–9"` or `"${low}–${high}"`, is
mended like any other, and can be left between two figures. Put such a range in a clause.

### Abbreviations
A sentence goes on after an abbreviation, so `"Retry at 5 p.m.{clause(" on {day}")}, or call."` leaves
"Retry at 5 p.m., or call." A "?" or "!" stays too, and a full stop isn't doubled. These whole words
of the wording are abbreviations:
- two or more single letters, each followed by a dot, such as "p.m.", "U.S." and "z.B."
- "etc.", "Inc.", "Ltd.", "Corp.", "Co.", "Dr.", "Mr.", "Mrs." and "Ms.", spelled exactly so

One ends its sentence only if what was lost after it began with a capital of the wording. That's the
limit, since a name's capital looks like a sentence's, and an omitted value has none. So
`"At 5 p.m.{clause(" UTC on {day}")}, call."` leaves "At 5 p.m. Call.", and
`"We close at 5 p.m. {name}, call us."` leaves "We close at 5 p.m., call us." Any other dot is a full
stop, as in "Prof." or "non-U.S.", though "e.g." and "i.e." call for no capital.

### Wrapped lines
A line continues the one before it if that one isn't blank, and it opens, past its indentation, with
a lost clause that began with a lower-case letter of the wording. A pause or a stop that would be left
at its start moves to the end of the text above, and the next word gets a capital only if it would on
one line. So `"It failed\n{clause("on {host}")}, and was dropped."` leaves
`"It failed,\nand was dropped."`, as it does if the line break starts the clause. A line also continues
if it opens with the lost items at the end of a list, and they leave whitespace.

That's the limit. A line that opens with a bullet, a value, a capital, any other item or a bracket
outside the clause is mended on its own, so `"Failed on a,\n{host}."` leaves "Failed on a,". A closing
bracket or quote doesn't move up. To avoid all of these, wrap the text after you render it.

## Known limits
In these examples, `x` is an omitted value and the other values are shown.

**What's left can mislead a reader.**
- A command or an address that loses a bare value can become another that works. `"rm -rf /data/{x}/{x}"`
  leaves "rm -rf /data//", and `"{user}@{x}.com"` leaves "ann.com". Put the whole of it in a clause.
- An emptied heading or column leaves no trace. The lines under `"- {x}:"` then read as part of the entry
  above, and `"{name}\t{x}\t{credit}"` moves the credit a column to the left. Mask or generalize such values.
- Numbers can meet at a gap. `"{a},{x},{b}"` can leave "1,500", and `"Paid {x}.{cents}"` leaves "Paid .50".
  Tag a number whole, and put a space after each comma.
- A "!" or "…" after a gap can be dropped as if it ended a sentence. `"{x}: !({flag}) is required."` leaves
  "(paid) is required.", and `"Declined. {x} …{digits} expired."` leaves "Declined. 4417 expired."
  Tag the mark with its value.

**A replacement in outside text can give a value away, or point to the wrong one.**
- The text around it can tell what it was. If room 404 is omitted, anyone can read "[omitted] Not Found".
- A value is found inside a word if the letters that meet aren't both ASCII. An omitted "Ann" turns
  "Annäherung" into "[omitted]äherung".
- A value that the text names loses a tie to one that's written in the document. If that has account 77,
  the text "case 77" gets the account's stand-in, even though it names case 77.

Where those matter, mask or generalize the outside text instead of showing it.

**Some quotes and bullets are mended wrongly.**
- A stop inside quotes ends the sentence around them if a gap follows. `If you see "Sure?" {x}, press Yes.`
  leaves `If you see "Sure?" Press Yes.` Make the quoted words a shown value.
- A comma inside quotes can be doubled. `"{a}," "{x}," and "{b}"` leaves `"open,", and "closed"`.
  Put the commas outside the quotes.
- A comma can be lost after straight quotes that have no space before them, as in Chinese.
  `用户{name}"已停用"（{x}），请联系"客服"。` loses its comma. Use curly quotes.
- An en dash or an em dash that opens a line or a sentence isn't read as a bullet, so `"– {x}: down"` leaves
  ": down". Use "-" for a bullet.
- A list counts an item that's down to its "•" or "*" as one that's left, so `"• {clause("{x}")}"` still
  gets a separator. Write it as `"• {x}"`, which is lost whole.

Some other marks stay beside a gap too, so `"{x}:{line}: bad line"` leaves ":12: bad line",
`"Failed -{clause(" {x}")}."` leaves "Failed -.", and the Turkish `'{x}'ı` leaves `''ı`. Put them in the
value's clause.

**Three uses are costly.**
- Naming the same 3,000 people on each of 3,000 outside texts takes 2 to 3 s and 2.6 GB. Name them on just
  one, which takes milliseconds, since every outside text is searched for all that the document names.
- A huge withheld value is sought even if it can't fit in any outside text. One of 33 MB takes about 7 s and
  2.2 GB. It costs nothing like that in a document that shows no outside text.
- Building a message with `message = "{message}, {value}"` copies it each time, so 20,000 values take
  about 6 s. Use `message.add`, which takes milliseconds.

## Speed
These times are for a program that's built with `stet build`, and will vary with the machine.
`stet test --scripts` prints yours for documents like these.

Rendering takes time in proportion to a document's size times how deeply its clauses nest. 200,000
sentences take about 0.4 s as separate messages, and 0.5 s as one.

Outside text is searched for all values in one pass. 50,000 messages that each have their own account
and 100 characters of outside text take about 0.3 s, or half that if the accounts are short and begin
alike. Long values cost more, so seeking 50,000 of 90 characters takes about 1.5 s. Getting ready to
search takes up to 100 bytes of memory for each byte of the sought values. A value counts toward the
document's size each time that it's named or found, since each find's entry has a copy of it.

Outside text keeps one copy of each value that it names, whether directly or through other outside
text. A thread of 200 short replies that each name all the earlier ones takes about 0.03 s and 10 MB.
Its memory grows with the square of its length, and the time to build it with the cube, so 1,000
replies take about 4 s and 170 MB.

## What's proved
`stet prove` checks these claims for every input. Those on `render` are in rendering.stet and
guarantees.stet, and the words that they use are defined in rules.stet.

They go from the messages that `render` is given to the `Version` that it returns. So it's only tested
that a string literal keeps your values tagged, and that printing an entry doesn't print its value.
Nothing is proved about time, panics, or running out of memory or stack.

**Of the version that `render` returns:**
- **Withheld values leave no trace of their characters.** Change their text, and each message's text
  and each entry's fate stay the same. A version can still tell their categories, the descriptions
  that it prints, which masked values are equal, and where a value was found in outside text.
- **Mending never changes a value.** Each message has its shown values, stand-ins and general phrases,
  whole and in order. Shown outside text has its replacements, and no other change. This doesn't cover
  the wording beside a value, such as a minus sign.
- **Withheld values are replaced in shown outside text,** wherever the rules under
  [Outside text](#outside-text) find them, and nowhere else. Those rules also settle overlaps and ties.
  They don't find other spellings, or a value that runs on from a word or a number, as "4417" does in
  `004417`. Taking the blanks off a value's ends is only tested.
- **Two masked values have the same stand-in exactly when they're equal,** inside outside text or not.
  Different stand-ins never have the same characters, even if categories share a noun. They can still
  read alike if two nouns look alike, or with the wording beside them, as "fraud " and "case 1" read
  like "fraud case 1".
- **A stand-in has the policy's noun,** or else its category's name, both in the text and on the withheld
  list. Each noun's numbers count from 1, in that list's order.
- **The withheld list is complete.** It has an entry for each place where a value is written but isn't
  shown, one for each replacement, and no others. Each has the right message and fate, and a message's
  entries are in reading order.

**Before the mending:**
- A policy gives each category the treatment that it listed last, and omits the rest.
- `tag`, `described_as`, `as_outside_text`, `add`, `clause` and `list` keep all that they're given, in
  order, except that a value which is named again is kept only the first time. It's only tested that this
  changes no tie, and that `tag` adds no description of its own.
- Rendering calls `expose()` only on values whose category the policy shows.
- A clause is lost whole if one of its own values or its `depends_on` is omitted, or a list in it has
  no item left. Only whitespace can be left of it.
- All the wording outside lost clauses and items is kept, whitespace aside, and a list has separators
  only between the items that are left. Which characters are too little to keep an item is only tested.
- A noun never changes which values are shown, which clauses and items are lost, or what outside text
  is searched for.

**Of the mending:** a line that was written with no stray mark is left with none. These are stray:
- a pause or a stop at the start of a line, or after a pause, a stop or an opening bracket or quote
- a pause at the end of a line, or before a closing bracket or quote
- an empty pair of brackets or quotes

That proof has these limits:
- It doesn't say that the words and marks which you still need are kept, or that a character is rightly
  read as a mark or as part of a word. Those are only tested. A value always counts as a word.
- It allows a list's separator after a stop, and any mark but a full stop after an abbreviation whose
  sentence goes on.
- It leaves out a line that's written with a stray mark, and `"hi,"` and `e.g.,` count as having one.
- It doesn't count a list's lost item as a word where that would cost a mark. So a pause can be left
  before such an item's line break, and the next item can keep a mark that it starts with.
- A line and those that [continue it](#wrapped-lines) count as one, which may end with a pause if any
  of them did. None of their line breaks ends up before a pause or a stop.

## What's only tested
`stet test` checks these on examples and on generated cases.
- The wording that's kept gets through the mending, and nothing is added to it. Generated documents,
  with separators of every kind, are compared with a plain model by their letters.
- Text is rightly read as words and marks, and the right marks, spaces and lines stay around a gap.
  Generated prose, with nested clauses, lists, brackets and quotes, is compared with a model mark for
  mark. Wording with marks that don't pair up has to read as if a lost aside had never been written.
- A list's lost items leave their whitespace. Generated lists are compared with the same items as clauses.
- Abbreviations are recognized, and end a sentence only before a lost capital. Each is compared with a
  plain word, before generated losses and marks.
- A wrapped line's marks and line break end up in the right places. Generated wrapped prose is compared
  with the same prose on one line.
- A line gets no stray mark when one that's joined to it had some as written.
- The wording around outside text is mended as it is around a shown value with the replaced text.
- The wording around a noun is mended as it is around a category's name with the same text.
- The withheld list has the messages in order, and a digit never runs into a stand-in.
- Minus signs are recognized, and stay. Each is compared with a "-" among generated losses.
- A range's dash or colon goes with its values. A broken range is compared with the same values
  written without the mark.
- An omitted value takes its signs and possessives along, as it does in a model.
- Lost capitals are passed on, string literals become the right messages, and entries and `text()`
  print as shown above.
- Large and deeply nested documents come out right. test/large.stet prints their times, but sets no limit.

One rule is checked at run time: a category's name or a noun can't be blank.
