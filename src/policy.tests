const account = Category("account")
const email = Category("email")

test "a category that the policy doesn't mention is omitted" {
  support = Audience("support", [(account, :mask)])
  expect support.treatment(account) == :mask
  expect support.treatment(email) == :omit
  expect Audience("nobody", []).treatment(account) == :omit
}

test "a later entry overrides an earlier one" {
  base: List<(Category, Treatment)> = [(account, :show), (email, :show)]
  partner = Audience("partner", base + [(email, :generalize("an address"))])
  expect partner.treatment(account) == :show
  expect partner.treatment(email) == :generalize("an address")
}

test "categories with the same name are one category" {
  expect Audience("support", [(account, :mask)]).treatment(Category("account")) == :mask
}
