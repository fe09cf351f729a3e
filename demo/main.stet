// Words one failed transfer for a customer, a support agent and a public bug report.
import audiences { Audience, Category, Message, clause, list, render }

const person = Category("person")
const account = Category("account")
const amount = Category("amount")
const host = Category("host")

fn failure_report() -> List<Message> {
  name = person.tag("Ann Lee")
  source = account.tag("DE89 3704 0044")
  target = account.tag("GB29 6016 1331")
  sum = amount.tag("€12,400").described_as("a large amount")
  hosts = ["ledger-3", "ledger-7"].map(id => host.tag(id))

  [
    "{name}, we couldn't move {sum} from {source} to {target}.",
    "The request timed out{clause(" on {list(hosts.map(one => "{one}"))}")}.",
    clause("Check their replicas before you retry.", depends_on: hosts),
    "Nothing was taken from {source} ({name}).",
  ]
}

fn main() {
  readers = [
    Audience("customer", [(person, :show), (account, :show), (amount, :show)]),
    Audience("support", [(person, :show), (account, :mask), (amount, :show), (host, :show)]),
    Audience("public", [(account, :mask), (amount, :generalize("money")), (host, :mask)]),
  ]

  report = failure_report()
  for reader in readers {
    version = render(report, reader)
    Console.print("== {reader.name}\n{version.text()}")
    for entry in version.withheld { Console.print("  withheld {entry}") }
  }
}
