const account = Category("account")
const order = Category("order")

test "each category counts from 1, and a value keeps its number" {
  var stand_ins = StandIns.new()
  values = [account.tag("x"), account.tag("y"), order.tag("x"), account.tag("x"), account.tag("X")]
  names = values.map(value => "{stand_ins.assign(value)}")
  expect names == ["account 1", "account 2", "order 1", "account 1", "account 3"]
}

test "stand-ins read differently even if a category's name ends in a number" {
  var stand_ins = StandIns.new(), names = Set<Text>()
  for name in ["host", "host 1", "host1", "host ", "host 1 1"] {
    for n in 0..120 { names.add("{stand_ins.assign(Category(name).tag("{n}"))}") }
  }

  expect names.size == 5 * 120
}

test "a noun takes the place of the category's name" {
  var stand_ins = StandIns.new()
  names = ["x", "y", "x"].map(text => "{stand_ins.assign(account.tag(text), "Konto")}")
  expect names == ["Konto 1", "Konto 2", "Konto 1"]
}

test "categories that print the same noun share its count" {
  var stand_ins = StandIns.new()
  expect "{stand_ins.assign(order.tag("x"), "account")}" == "account 1"
  expect "{stand_ins.assign(account.tag("x"))}" == "account 2"
  expect "{stand_ins.assign(Category("card").tag("x"), "account")}" == "account 3"
  expect "{stand_ins.assign(order.tag("x"), "account")}" == "account 1"
}
