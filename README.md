# Messages for Different Audiences

A Stet package that words one message for several readers. You write the message once, with each
value tagged by category, and give each audience a policy. Each version has consistent stand-ins,
clean punctuation around what's missing, and a list of what was withheld.

Add it to your project with `stet add DIR local/audiences`, where DIR is this folder.

```stet
import local/audiences { Audience, Category, Message, clause, render }

const person = Category("person")
const account = Category("account")
const host = Category("host")

fn main() {
  name = person.tag("Ann Lee")
  source = account.tag("DE89 3704")
  target = account.tag("GB29 6016")
  server = host.tag("ledger-3")

  report: List<Message> = [
    "{name}, the transfer from {source} to {target} failed{clause(" on {server}")}.",
    "Nothing was taken from {source} ({name}).",
  ]

  customer = Audience("customer", [(person, :show), (account, :show)])
  public = Audience("public", [(account, :mask), (host, :generalize("a server"))])

  Console.print(render(report, customer).text())
  version = render(report, public)
  Console.print(version.text())
  Console.print("{version.withheld[1]}")
}
```
```text
Ann Lee, the transfer from DE89 3704 to GB29 6016 failed.
Nothing was taken from DE89 3704 (Ann Lee).
The transfer from account 1 to account 2 failed on a server.
Nothing was taken from account 1.
account: masked as account 1
```

demo/main.stet is a longer example, with three audiences.

## Writing a message
A string literal becomes a `Message` wherever one is expected. Its wording is for everyone. It can
interpolate values and other messages but not plain text, so a value that you forget to tag is a
compile error.

| Call | What it does |
|-|-|
| `category.tag(text)` | Makes a `Value`. |
| `value.described_as(text)` | Gives a value its own general wording, such as "a large amount". Audiences that generalize it see this, so don't cut it from the value. |
| `clause(message)` | Makes a part that disappears whole if one of its values is omitted. A clause inside it can go alone. |
| `clause(message, depends_on: [value])` | The same, for a value that the clause refers to but doesn't print. |
| `list(items, last_separator, separator)` | Joins the items that are left, by default as "a, b and c". Each item is a clause, and is also lost if omissions leave it only whitespace, commas, colons, semicolons, dashes, marks that end a sentence, brackets or quotes. A list with no item left counts as an omitted value. |
| `untagged(text)` | Makes wording from text at run time, such as a translation. Everyone sees it. |
| `message.add(more)` | Appends to a message. |

To interpolate a type of your own, implement the trait `Part` for it.

## Rendering it
`Audience(name, policy)` takes a treatment for each category.

| Treatment | The audience sees |
|-|-|
| `:show` | The value, exactly as it was tagged. |
| `:mask` | A stand-in, such as "account 2". |
| `:generalize("an account")` | The value's own description, or else this phrase. |
| `:omit` | Nothing. **This is what a category gets if the policy doesn't list it.** |

`render(document, audience)` takes a list of messages that share their stand-ins, and returns a
`Version`. Its `messages` has the text of each, and `text()` joins them into lines. Its `withheld`
has an entry for each place where a value wasn't shown, with the index of the `message`, the `value`
and its `fate`: `:masked(stand_in)`, `:generalized(phrase)`, `:omitted` or `:removed_with_clause`.
The list is for you and not for the audience, as it tells what kinds of thing were left out.
Printing an entry doesn't print the value, which only `entry.value.expose()` returns.

Around an omission, the package closes up spaces, and drops commas, colons, dashes and full stops
that have nothing left to separate, along with emptied brackets, quotes and lines. It knows no
grammar, so put the words and commas that belong to a value in its clause. `"Sent to {name}."`
would leave "Sent to.", where `"Sent{clause(" to {name}")}."` leaves "Sent."

An omitted value takes along a mark of the wording that touches it, with no space between: one
currency symbol, `#` or `@` before it, and one currency symbol, `%` or possessive `'s` or `’s` after
it. So `"Order #{id} was refunded (${sum})."` leaves "Order was refunded." That's the limit. Any
other symbol stays, as do the "US" of `"US${sum}"`, an `'s` that runs on into a longer word, and a
mark that a space sets off or that touches the edge of a lost clause. Put those in the value's clause.
Nothing is ever taken from a shown value, a stand-in or a general phrase.

Rendering takes time in proportion to a document's size times how deeply its clauses nest. 200,000
sentences take under a second.

## What's proved
- Rendering asks for a value's characters only if the policy shows its category. That leaves out the
  comparing of masked values to number them, which the first test below covers.
- A policy gives each category the treatment that it listed last, and omits the rest.
- In a version's withheld list, two masked values have the same stand-in exactly when they're equal.
- That list has every value that the policy doesn't show, in order, once for each place where it stands.
- When a clause's own value or one of its `depends_on` is omitted, none of the clause's text is passed
  on to be written, apart from whitespace.

## What's only tested
- That the finished text doesn't change when the withheld values do, as long as equal ones stay equal.
- That the text has the list's stand-ins, and that different stand-ins are spelled differently.
- That nothing else disappears, that lists are joined and lost as described, and that a value which
  goes with its clause is listed. Generated documents are compared with a plain model for these.
- Which signs and possessives go with an omitted value, which is also compared with a model.
- Turning string literals into messages, passing capitals on, and all the mending of punctuation.
