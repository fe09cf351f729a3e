// Brackets and quotes go when they're emptied, so each has to be paired with the right partner.

import audiences { Message, clause }
import ./helpers { rendered, shown, x }

test "brackets and quotes go when they're emptied" {
  expect rendered("Ann ({x}) left.") == "Ann left."
  expect rendered("Ann <{x}>, Bo [{x}, {x}].") == "Ann, Bo."
  expect rendered("File (\"{x}\") or '{x}' or “{x}” is gone.") == "File or or is gone."
  expect rendered("a,\"{x}\",b—\"{x}\"—c") == "a,b—c"
  expect rendered("It said \"hi,\"{clause(" to {x}")}.") == "It said \"hi,\"."
  expect rendered("Can't find \"{x}.\"") == "Can't find."
  expect rendered("Tried \"{x},\" but failed.") == "Tried, but failed."
  expect rendered("Said \"{x} a\" and \"b {x}\" {x} \"c\".") == "Said \"a\" and \"b\" \"c\"."
}

test "the brackets and quotes of other languages go when they're emptied" {
  expect rendered("Konto »{x}« oder ‚{x}‘ fehlt.") == "Konto oder fehlt."
  expect rendered("文件《{x}》不存在【{x}】。") == "文件不存在。"
  expect rendered("Er sagte »Nein«{clause(" zu {x}")}. Dann »Ja«.") == "Er sagte »Nein«. Dann »Ja«."
}

test "emptied curly quotes go even if a space sets them off from what they quote" {
  expect rendered("“ {clause("Call {x}")}” then stop.") == "Then stop."
  expect rendered("File “ {x} ” or ‘ {x} ’ or „ {x} “ is gone.") == "File or or is gone."
}

test "emptied quotes go even if no space comes before them" {
  expect rendered("文件\"{x}\"不存在，文件‘{x}’不存在。") == "文件不存在，文件不存在。"
  expect rendered("Run `sync --name=\"{x}\"` now.") == "Run `sync --name=` now."
  expect rendered("Try \"a\"/\"{x}\".") == "Try \"a\"/."
}

test "a mark doesn't move out of emptied quotes if there's one after them" {
  expect rendered("She asked \"{x}?\".") == "She asked."
  expect rendered("She asked \"{x}?\", and left.") == "She asked, and left."
  expect rendered("Did it say “{x}.”?") == "Did it say?"
}

test "a bracket never goes as a quote's partner" {
  expect rendered("The screen ({x}\") broke.") == "The screen (\") broke."
  expect rendered("Fed the dog ({x}' own) twice.") == "Fed the dog (' own) twice."
}

test "brackets pair only with their own kind, even across lines" {
  expect rendered("Low (<{x}) or high (>{x}).") == "Low (<) or high (>)."
  expect rendered("Expected <{x}, got a->b.") == "Expected <, got a->b."
  expect rendered("Out of range [{x}, {x}).") == "Out of range."
  expect rendered("Failed ({x}, on a\nor b).") == "Failed (on a\nor b)."
}

test "a mark that only looks like an opening doesn't take the punctuation after it" {
  expect rendered("Latency was low (<{x}). Retry.") == "Latency was low (<). Retry."
  expect rendered("Expected <{x}, got 5.") == "Expected <, got 5."
  expect rendered("Expected '('{clause(" in {x}")}, got ';'.") == "Expected '(', got ';'."
  expect rendered("Type \"yes \"{clause(" in {x}")}. Retry.") == "Type \"yes \". Retry."
  expect rendered("It failed :({clause(" on {x}")} sorry.") == "It failed :( sorry."
}

test "a quote that comes right after a gap opens, if there's another to close it" {
  key = clause("{x}=")
  expect rendered("Set ({key}\"on\") now.") == "Set (\"on\") now."
  expect rendered("Set {key}`on` and {key}‘off’.") == "Set `on` and ‘off’."
  expect rendered("Set {key}\"{x}\" now.") == "Set now."
  expect rendered("It's 5{clause(" or {x}")}\"{clause(" by {x}")}.") == "It's 5\"."
}

test "an inch mark or an apostrophe doesn't open a quotation" {
  inches: Message = "{shown.tag("5")}\"{clause(" on {x}")} by 6\"{clause(" on {x}")} by 7\""
  expect rendered(inches) == "5\" by 6\" by 7\""
  expect rendered("Les dossiers d'{x}, d'{x} et de l'équipe'.")
    == "Les dossiers d', d' et de l'équipe'."
}

test "a German quotation closes even if a gap comes right after it" {
  expect rendered("(„Nein“{clause(" zu {x}")}) sagte er.") == "(„Nein“) sagte er."
  expect rendered("Er sagte „Nein“{clause(" zu {x}")}.") == "Er sagte „Nein“."
  expect rendered("Er sagte „ein 'Nein'“{clause(" zu {x}")}.") == "Er sagte „ein 'Nein'“."
}

test "guillemets pair up past an inch mark or a line break, and a dot in them ends no sentence" {
  aside = clause(" sur {x}")
  expect rendered("Voir « {x}, 5\" »{aside}.") == "Voir «5\" »."
  expect rendered("Voir «a\nb, {x}»{aside}.") == "Voir «a\nb»."
  expect rendered("Voir «Acme Inc.»{aside}, puis payer.") == "Voir «Acme Inc.», puis payer."
}
