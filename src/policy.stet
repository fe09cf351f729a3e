// Says who may see what. Nothing here knows about a value's characters.

import ../values { Category, Noun }

// What an audience gets in place of a value. `mask_as` is `mask` with a noun for the stand-ins, in
// place of the category's name. `generalize` holds a phrase, such as "an account", for the values
// that have no description of their own.
pub type Treatment = show | mask | mask_as(Noun) | generalize(Text) | omit

// A kind of reader, with a policy that gives a treatment for each category.
pub type Audience { pub readonly name: Text, policy: Map<Category, Treatment> }

// A category that the policy leaves out is omitted, so that a new one can't leak by being
// forgotten. If a category is listed twice, the later entry wins, so a policy can be another's plus
// exceptions.
pub fn Audience.new(name: Str, policy: [(Category, Treatment)]) -> Audience {
  claim every category: Category { result.treatment(category) == last_listed(policy, category) }

  var treatments = Map<Category, Treatment>()
  for at, (category, treatment) in policy {
    invariant every other: Category {
      (treatments.get(other) else :omit) == last_listed(policy[..at], other)
    }

    treatments[category] = treatment
  }

  Audience { name, policy: treatments }
}

pub fn Audience.treatment(self, category: Category) -> Treatment {
  @policy.get(category) else :omit
}

pub fn Audience.omits(self, category: Category) -> Bool { @treatment(category) is :omit }

spec fn last_listed(policy: [(Category, Treatment)], category: Category) -> Treatment {
  (listed, treatment) = policy.last() else return :omit
  if listed == category { treatment } else { last_listed(policy[..policy.size - 1], category) }
}
