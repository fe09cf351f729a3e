# Notes

## Open questions
- **What if an omitted value isn't in any clause?** Only the value goes, and the punctuation around
  it is mended. The other reading, that the whole message goes, is had by making it one clause.
- **What makes two values equal?** The same category and exactly the same text. So order 42 and
  account 42 are different values, and a policy that shows orders does print "42".
- **Do audiences share stand-ins?** No. Each version counts from 1, so a customer's "account 2"
  needn't be a support agent's. Shared numbers would tell a reader about clauses that they can't see.

## Rules that must always hold
1. A value that's withheld from me puts none of its characters in my version.
2. If my policy doesn't mention a category, I don't see its values.
3. Throughout a document, equal values have the same stand-in, and different values never share one.
4. A clause that depends on an omitted value disappears whole, and no other wording is lost.
5. Every value in the document is either in my version as written, or on its list of withheld values.
6. An omission leaves no stray punctuation, and mending it never changes a value that I'm shown.
