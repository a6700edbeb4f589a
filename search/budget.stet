// Counts the search's work, in steps, so that the same call always stops at the same point.

pub type Budget { pub readonly left: Size, pub readonly has_run_out: Bool = false }

pub data Spent {}

pub fn Budget.new(steps: Size) -> Budget { Budget { left: steps } }

pub fn Budget.spend(edit self, steps: Size) fails Spent {
  claim fails == (steps > old @left)
  claim if succeeds { @left == old @left - steps }
  claim if fails { @left == old @left }
  claim @has_run_out == (fails or old @has_run_out)

  if steps > @left {
    @has_run_out = true
    fail Spent {}
  }

  @left -= steps
}
