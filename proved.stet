// This file is only here for its proofs, which are about the calls that a user makes.

import ./scenarios { Case }

// Each case comes back exactly as it was given, and just as many times.
pub fn fold_then_expand(title: Str, cases: [Case], description: Str) -> List<Case> {
  claim is_permutation(result, cases)

  scenarios.fold(title, cases, description).expand()
}
