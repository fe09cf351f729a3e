// An en dash can be a minus, which stays with its number.

import audiences { clause, list }
import ./helpers { omitted, rendered, shown }

const x = omitted.tag("secret")

test "an amount keeps a minus that's written as an en dash" {
  (sum, five) = (shown.tag("250.00"), shown.tag("5"))
  expect rendered("{x}: –{sum} EUR") == "–250.00 EUR"
  expect rendered("Balance: {clause("{x} ")}–{sum} EUR.") == "Balance: –250.00 EUR."
  expect rendered("{x}: –5 °C.") == "–5 °C."
  expect rendered("Balance ({x}, –${five})") == "Balance (–$5)"

  label = clause("{x}: ")
  expect rendered(list(["{label}+{shown.tag("40")}", "{label}–{shown.tag("250")}"]))
    == "+40 and –250"
}

test "a dash that a space sets off from the number is no minus" {
  expect rendered("{x} – {shown.tag("5")} left") == "5 left"
}
