import audiences { Message, clause, list, untagged }
import ./helpers { rendered, shown, x }

test "spaces close up" {
  expect rendered("Card {x} was declined.") == "Card was declined."
  expect rendered("Card {x} {x}{x} was declined {x}.") == "Card was declined."
  expect rendered("{x} a {x} ") == "a"
  expect rendered("a{x} b {x}c") == "a b c"
}

test "of two pauses that meet, the stronger stays" {
  expect rendered("a, {x}, b") == "a, b"
  expect rendered("Tried: {x}, {x}, b") == "Tried: b"
  expect rendered("a, {x}; b") == "a; b"
  expect rendered("a: {x}; b") == "a; b"
  expect rendered("a, {x} — b") == "a — b"
  expect rendered("a - {x} - b") == "a - b"
  expect rendered("a {x}, b") == "a, b"
}

test "a pause goes if there's nothing on one side of it" {
  expect rendered("{x}: connection refused") == "connection refused"
  expect rendered("Declined: {x}.") == "Declined."
  expect rendered("Declined, {x}") == "Declined"
  expect rendered("Why, {x}?!") == "Why?!"
  expect rendered("See ({x}, b) and (a, {x}).") == "See (b) and (a)."
}

test "a stop goes with its sentence" {
  expect rendered("Failed. {clause("Is {x} up")}? Retry.") == "Failed. Retry."
  expect rendered("{clause("Call {x}")}. Retry.") == "Retry."
  expect rendered("It said \"no.\" {clause("Call {x}")}.") == "It said \"no.\""
  expect rendered("{shown.tag("Disk full.")} {clause("Call {x}")}.") == "Disk full."
}

test "brackets and quotes go when they're emptied" {
  expect rendered("Ann ({x}) left.") == "Ann left."
  expect rendered("Ann <{x}>, Bo [{x}, {x}].") == "Ann, Bo."
  expect rendered("File (\"{x}\") or '{x}' or “{x}” is gone.") == "File or or is gone."
  expect rendered("a,\"{x}\",b—\"{x}\"—c") == "a,b—c"
  expect rendered("It said \"hi,\"{clause(" to {x}")}.") == "It said \"hi,\"."
  expect rendered("Can't find \"{x}.\"") == "Can't find."
  expect rendered("Tried \"{x},\" but failed.") == "Tried, but failed."
  expect rendered("Said \"{x} a\" and \"b {x}\" {x} \"c\".") == "Said \"a\" and \"b\" \"c\"."
}

test "a mark doesn't move out of emptied quotes if there's one after them" {
  expect rendered("She asked \"{x}?\".") == "She asked."
  expect rendered("She asked \"{x}?\", and left.") == "She asked, and left."
  expect rendered("Did it say “{x}.”?") == "Did it say?"
}

test "a bracket never goes as a quote's partner" {
  expect rendered("The screen ({x}\") broke.") == "The screen (\") broke."
  expect rendered("Fed the dog ({x}' own) twice.") == "Fed the dog (' own) twice."
}

test "emptied curly quotes go even if a space sets them off from what they quote" {
  expect rendered("“ {clause("Call {x}")}” then stop.") == "Then stop."
  expect rendered("File “ {x} ” or ‘ {x} ’ or „ {x} “ is gone.") == "File or or is gone."
}

test "marks that aren't punctuation are left alone" {
  expect rendered("Read {x} .env now") == "Read .env now"
  expect rendered("Got, {x} -5") == "Got, -5"
  expect rendered("a < {x} > b") == "a < > b"
  expect rendered("https://{x}/help") == "https:///help"
}

test "text away from a gap, and a shown value beside one, stay as they are" {
  expect rendered("a ,, ()  b {x} c  ..") == "a ,, ()  b c  .."
  expect rendered("{shown.tag(" (a, ")}{x}{shown.tag(", b) ")}") == " (a, , b) "
  expect rendered("{shown.tag("Acme Inc.")} {x}, and others") == "Acme Inc., and others"
}

test "the punctuation of other languages is mended too" {
  expect rendered("文件“{x}”不存在，{x}。") == "文件不存在。"
  expect rendered("Le compte « {x} » est clos : {x} !") == "Le compte est clos !"
  expect rendered("Konto „{x}“ fehlt.") == "Konto fehlt."
  expect rendered("‚Nein,‘ {x} sagte er.") == "‚Nein,‘ sagte er."
}

test "a German quotation closes even if a gap comes right after it" {
  expect rendered("(„Nein“{clause(" zu {x}")}) sagte er.") == "(„Nein“) sagte er."
  expect rendered("Er sagte „Nein“{clause(" zu {x}")}.") == "Er sagte „Nein“."
  expect rendered("Er sagte „ein 'Nein'“{clause(" zu {x}")}.") == "Er sagte „ein 'Nein'“."
}

test "a quote that comes right after a gap opens, if there's another to close it" {
  key = clause("{x}=")
  expect rendered("Set ({key}\"on\") now.") == "Set (\"on\") now."
  expect rendered("Set {key}`on` and {key}‘off’.") == "Set `on` and ‘off’."
  expect rendered("Set {key}\"{x}\" now.") == "Set now."
  expect rendered("It's 5{clause(" or {x}")}\"{clause(" by {x}")}.") == "It's 5\"."
}

test "a line that's emptied goes, with its bullet" {
  expect rendered("a\n{x}\nb") == "a\nb"
  expect rendered("a\r\n  ({x}).\r\nb\r\n") == "a\r\nb\r\n"
  expect rendered("Hosts:\n- {x}\n- b\n* {x}") == "Hosts:\n- b"
  expect rendered("{x}\na\n{x}\n") == "a\n"
  expect rendered("{x}, ") == ""
}

test "a line that has something left keeps its indentation and its bullet" {
  expect rendered("a {x}\n  {x} b\n  - {x}: c, {x}\nd") == "a\n  b\n  - c\nd"
}

test "a paragraph that's emptied leaves no extra blank line" {
  expect rendered("a\n\n{x}\n{x}\n\nb") == "a\n\nb"
  expect rendered("{x}\n\na\n\n{x}") == "a"
  expect rendered("a\n\n{x}\n") == "a\n"
  expect rendered("a\n{x}\n\nb") == "a\n\nb"
}

test "a clause's own spaces and line breaks still separate what's around it" {
  expect rendered("The payment{clause(", from {x}, ")}failed.") == "The payment failed."
  expect rendered("Ann{clause(" ({x})")}'s card") == "Ann's card"
  expect rendered("Errors:{clause("\n- on {x}")}\n- late") == "Errors:\n- late"
  expect rendered("Failed{clause(" on {x}\n")}Retry.") == "Failed\nRetry."
  expect rendered("a\n{clause("On {x}\n")}\nb") == "a\n\nb"
}

test "a sentence that loses its beginning passes its capital on" {
  expect rendered("{clause("On {x}, ")}the job failed.") == "The job failed."
  expect rendered("Sorry. {clause("On {x}")}, it's down.") == "Sorry. It's down."
  expect rendered("It said \"no.\" {x}, try again.") == "It said \"no.\" Try again."
  expect rendered("{x}, your card expired.") == "Your card expired."
  expect rendered("- {clause("À {x} ")}échec") == "- Échec"
}

test "no capital is made up, or put on a value or a name" {
  expect rendered("{clause("on {x}, ")}the job failed") == "the job failed"
  expect rendered("Ask {clause("Dr. {x} or ")}the desk") == "Ask the desk"
  expect rendered("Banks, e.g. {x}, yours") == "Banks, e.g. yours"
  expect rendered("{clause("On {x}, ")}{shown.tag("root")} failed") == "root failed"
  expect rendered("{clause("On {x}, ")}config.yaml is gone") == "config.yaml is gone"
  expect rendered("{clause("On {x}, ")}iPhone sync failed") == "iPhone sync failed"
}

const separators = [" ", ", ", ": ", "; ", " — ", ". "]
const wrappers = [("", ""), ("(", ")"), ("\"", "\"")]

const blemishes = [
  "  ", " ,", " .", " :", " ;", "()", "( ", " )", "\"\"", ",,", ",.", "..", ":.", ";.", "— —",
]

test "no three-part sentence is left with stray punctuation" {
  (open, close) = each(wrappers)
  (first, second) = (untagged(each(separators)), untagged(each(separators)))
  for lost in 0..8 {
    parts = [1, 2, 4].map(bit => if (lost & bit) == 0 { shown.tag("kept") } else { x })
    wrapped: List<Message> = parts.map(part => "{untagged(open)}{part}{untagged(close)}")
    apart = rendered("{wrapped[0]}{first}{wrapped[1]}{second}{wrapped[2]}.")
    together =
      rendered("{parts[0]}{first}{untagged(open)}{parts[1]}{second}{parts[2]}{untagged(close)}.")
    for text in [apart, together] {
      expect blemishes.filter(blemish => text.contains(blemish)) == []
      expect text.count("kept") == parts.count(part => part.category == shown)
      expect text.is_empty() or (text.trim_prefix(open).starts_with("kept") and text.ends_with("."))
    }
  }
}

test "a mark that only looks like an opening doesn't take the punctuation after it" {
  expect rendered("Latency was low (<{x}). Retry.") == "Latency was low (<). Retry."
  expect rendered("Expected <{x}, got 5.") == "Expected <, got 5."
  expect rendered("Expected '('{clause(" in {x}")}, got ';'.") == "Expected '(', got ';'."
  expect rendered("Type \"yes \"{clause(" in {x}")}. Retry.") == "Type \"yes \". Retry."
  expect rendered("It failed :({clause(" on {x}")} sorry.") == "It failed :( sorry."
}

test "brackets pair only with their own kind, even across lines" {
  expect rendered("Low (<{x}) or high (>{x}).") == "Low (<) or high (>)."
  expect rendered("Expected <{x}, got a->b.") == "Expected <, got a->b."
  expect rendered("Out of range [{x}, {x}).") == "Out of range."
  expect rendered("Failed ({x}, on a\nor b).") == "Failed (on a\nor b)."
}

test "the brackets and quotes of other languages go when they're emptied" {
  expect rendered("Konto »{x}« oder ‚{x}‘ fehlt.") == "Konto oder fehlt."
  expect rendered("文件《{x}》不存在【{x}】。") == "文件不存在。"
  expect rendered("Er sagte »Nein«{clause(" zu {x}")}. Dann »Ja«.") == "Er sagte »Nein«. Dann »Ja«."
}

test "emptied quotes go even if no space comes before them" {
  expect rendered("文件\"{x}\"不存在，文件‘{x}’不存在。") == "文件不存在，文件不存在。"
  expect rendered("Run `sync --name=\"{x}\"` now.") == "Run `sync --name=` now."
  expect rendered("Try \"a\"/\"{x}\".") == "Try \"a\"/."
}

test "an inch mark or an apostrophe doesn't open a quotation" {
  inches: Message = "{shown.tag("5")}\"{clause(" on {x}")} by 6\"{clause(" on {x}")} by 7\""
  expect rendered(inches) == "5\" by 6\" by 7\""
  expect rendered("Les dossiers d'{x}, d'{x} et de l'équipe'.")
    == "Les dossiers d', d' et de l'équipe'."
}

test "a shown value that ends with a dot doesn't cost a question its mark" {
  company = shown.tag("Acme Inc.")
  expect rendered("Did you pay {company}{clause(" on {x}")}? Call us.")
    == "Did you pay Acme Inc.? Call us."
  expect rendered("Thanks, {company} ({x})!") == "Thanks, Acme Inc.!"
}

test "a lost sentence leaves no stop, however the one before it ended" {
  call = clause("Call {x}")
  expect rendered("{shown.tag("Disk full.\n")}{call}.") == "Disk full.\n"
  expect rendered("{shown.tag("It said \"no.\"")} {call}.") == "It said \"no.\""
  expect rendered("{shown.tag("磁盘已满。")}{clause("请联系{x}")}。") == "磁盘已满。"
  expect rendered("(See b.) {call}. Retry.") == "(See b.) Retry."
}

test "a sentence keeps its stop after an abbreviation in brackets" {
  expect rendered("Pay it (by card, etc.){clause(" to {x}")}.") == "Pay it (by card, etc.)."
}

test "a stop is still one before a shown value that starts with whitespace" {
  expect rendered("Declined: {x}.{shown.tag("\n  at pay()")}") == "Declined.\n  at pay()"
}

test "a lost clause's whitespace counts whatever piece of it that's in, and whatever kind it is" {
  indent = untagged("  ")
  expect rendered("Failed{clause(" on {x}\n{indent}")}Retry.") == "Failed\n  Retry."
  expect rendered("Failed{clause(" on:\n{list(["- {x}\n"])}")}Retry.") == "Failed\nRetry."
  expect rendered("The payment{clause(", from {x},\u{a0}")}failed.") == "The payment failed."
}

test "guillemets pair up past an inch mark or a line break, and a dot in them ends no sentence" {
  aside = clause(" sur {x}")
  expect rendered("Voir « {x}, 5\" »{aside}.") == "Voir «5\" »."
  expect rendered("Voir «a\nb, {x}»{aside}.") == "Voir «a\nb»."
  expect rendered("Voir «Acme Inc.»{aside}, puis payer.") == "Voir «Acme Inc.», puis payer."
}
