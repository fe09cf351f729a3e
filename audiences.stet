// Builds text from pieces that are labeled by who may see them, and renders it for each audience.

pub module

part messages
part versions
part rendering
part selection
part leftovers
part outside_text
part ledger
part guarantees
part rules
part proofs/nouns
part proofs/printing
part proofs/selection
part proofs/secrecy

import type_parts { Nothing }
import unicode
import ./src/characters
import ./src/dashes
import ./src/policy
import ./src/punctuation
import ./src/search
import ./src/tokens { Edge, Gap, Initial, Loss, Span, Written }
import ./values

pub type Noun = values.Noun

pub type Category = values.Category
pub type Treatment = policy.Treatment
pub type Audience = policy.Audience
pub type Value = values.Value
pub type StandIn = values.StandIn
