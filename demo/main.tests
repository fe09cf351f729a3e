import system { FakeLog, FakeStdout }

test "the public version names nobody, and still reads well" {
  var stdout = FakeStdout.new()
  with Console = edit stdout, Log = FakeLog.new() { main() }

  (_, rest) = stdout.out.utf8_lossy().cut_text("== public\n")
  public = rest else panic("the demo prints a public version")
  expect public.starts_with("""
    We couldn't move a large amount from account 1 to account 2.
    The request timed out on host 1 and host 2.
    Check their replicas before you retry.
    Nothing was taken from account 1.
    """)
  expect not ["Ann", "DE89", "GB29", "12,400", "ledger"].any(secret => public.contains(secret))
}
