// What each attempt at a group does. They're made in order, until one gives every unknown a value
// and leaves few that are easy to guess. Otherwise the best of them is used. The unknowns that one
// attempt gets stuck on are chosen early in the next.

pub data Attempt {
  // How far apart numbers and dates are drawn, in tenths. Wide draws look best, but in a sum with a
  // limit the first few would use it all up.
  spread: Int,
  // Each sum that has limits is split about evenly before any of its terms is drawn.
  shares_out_sums: Bool = false,
  // Ordered texts go before the dates among them. Dates usually go first, but may leave no room
  // between them for a text such as 2026-02-30, so the two take turns.
  puts_texts_first: Bool = false,
  // Numbers are chosen in any order, since the order of their roles has had its chance.
  ignores_roles: Bool = false,
}

pub const attempts: List<Attempt> = [
  Attempt { spread: 2_000 },
  Attempt { spread: 2_000, puts_texts_first: true, shares_out_sums: true },
  Attempt { spread: 200 },
  Attempt { spread: 30, puts_texts_first: true },
  Attempt { spread: 3 },
  Attempt { spread: 1_000_000, puts_texts_first: true },
  Attempt { spread: 500 },
  Attempt { spread: 2_000, ignores_roles: true, puts_texts_first: true },
  Attempt { spread: 2_000, ignores_roles: true },
  Attempt { spread: 200, ignores_roles: true, puts_texts_first: true },
  Attempt { spread: 30, ignores_roles: true },
]
