// Counts the search's work by the calls that do it, and not by what it says that it has spent.

import ../model/pattern
import ./budget { Budget }
import ./network
import ./numbers
import ./sources
import ./speller

// The texts and numbers that were tried, the moves that were weighed or worked out on the way to
// a text or a calendar, and the constraints that were applied.
pub spec fn steps_taken() -> Int {
  sources.Source.draw.calls.size
    + sources.OrderedSource.draw.calls.size
    + sources.OrderedSource.outermost.calls.size
    + numbers.draw.calls.size
    + numbers.draw_share.calls.size
    + speller.Speller.open_moves.calls.size
    + pattern.advance_all.calls.size
    + network.Network.apply.calls.size
}

// Whether every step of this call was paid for as a budget went from `before` to `now`, and any
// that it couldn't pay for was noted.
// The proof that the search ends can't use a claim about calls, so each function that it depends on
// also claims that the budget never grows.
pub spec fn is_paid(before: Budget, now: Budget) -> Bool {
  steps_taken() <= before.left - now.left
    and now.has_run_out == (before.has_run_out or Budget.spend failed _)
}
