// A line continues the one before it if it opens with a lost clause that began in lower case.

import audiences { Message, clause, list, untagged }
import ./helpers { omitted, rendered, shown }

const x = omitted.tag("secret")

// A clause that's lost, and that begins with these words.
fn lost(words: Str) -> Message { clause("{untagged(words)} {x}") }

test "a mark moves to the end of the line that it continues" {
  expect rendered("The request failed\n{lost("on")}. Please retry.")
    == "The request failed.\nPlease retry."
  expect rendered("The request failed{lost("\non")}. Please retry.")
    == "The request failed.\nPlease retry."
  expect rendered("The request failed\n  {lost("on")}, and was dropped.")
    == "The request failed,\n  and was dropped."
  expect rendered("We wrote to {shown.tag("Ann")}\n{lost("at")}\n{lost("about")}.\nThanks.")
    == "We wrote to Ann.\nThanks."
}

test "it meets a mark that's already there by the usual rules" {
  expect rendered("It failed on a,\n{lost("and on")}.") == "It failed on a."
  expect rendered("Can you retry at 5 p.m.\n{lost("on")}? Thanks.")
    == "Can you retry at 5 p.m.?\nThanks."
  expect rendered("We tried a,\n{lost("then")},\nand then c.") == "We tried a,\nand then c."
  expect rendered("It failed.\n{lost("on")}, we retried.") == "It failed.\nWe retried."
}

test "any other line is mended on its own" {
  expect rendered("Payment failed\n{x}, please retry.") == "Payment failed\nPlease retry."
  expect rendered("Payment failed\n{lost("See")}\n{lost("or")}.\nRetry.")
    == "Payment failed\nRetry."
  expect rendered("Steps\n- retry\n- {lost("call")}.") == "Steps\n- retry"
  expect rendered("Payment failed\n\n{lost("see")}. Retry.") == "Payment failed\n\nRetry."
}
