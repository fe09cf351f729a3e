// Builds text from pieces that are labeled by who may see them, and renders it for each audience.

pub module

import ./src/policy

pub type Category = policy.Category
pub type Treatment = policy.Treatment
pub type Audience = policy.Audience
