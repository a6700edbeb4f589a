// The days whose dates match some patterns and don't match others. There may be millions, so they
// aren't listed. Dates whose starts leave every pattern in the same position share a node.

import ../model/dates { date_pattern, date_text, day_of }
import ../model/pattern { Pattern, Position, advance_all, are_met }
import ./budget { Budget }
import ./work { is_paid }

const date_length = 10
const date_chars = "-0123456789"  // In order.

data Branch { char: u8, target: Size }

// `count` is of the ways to finish a date from here.
data Node { branches: List<Branch> = [], count: Int = 0 }

// Node 0 is the start of a date, and a branch leads to a later node.
pub type Calendar { nodes: List<Node> }

// Each pattern comes with whether it has to match.
pub fn Calendar.new(wanted: [(Pattern, Bool)], edit budget: Budget) -> Calendar {
  claim is_paid(old budget, budget)
  claim budget.left <= old budget.left

  patterns = wanted + [(date_pattern, true)]
  budget.spend(patterns.sum(((pattern, _)) => pattern.size()))
  var nodes: List<Node> = [Node {}], level = Map<List<Position>, Size>()
  level[patterns.map(((pattern, _)) => pattern.first_position())] = 0
  for _ in 0..date_length {
    var next = Map<List<Position>, Size>()
    for positions, node in level {
      budget.spend(date_chars.size * (1 + positions.sum(position => position.size)))
      for char in date_chars.bytes {
        advanced = advance_all(patterns, positions, Int(char)) else continue
        target = next.get_or_insert(advanced, nodes.size)
        if target == nodes.size { nodes.push(Node {}) }
        nodes[node].branches.push(Branch { char, target })
      }
    }

    level = next
  }

  for positions, node in level {
    if are_met(patterns, positions) { nodes[node].count = 1 }
  }

  for node in reverse 0..nodes.size {
    nodes[node].count += nodes[node].branches.sum(branch => nodes[branch.target].count)
  }

  Calendar { nodes }
}

pub fn Calendar.count(self) -> Int { @nodes[0].count }

// Counts the days before `day`, which is in the years 0000 to 9999. Returns whether it's one too.
pub fn Calendar.locate(self, day: Int) -> (Int, Bool) {
  var node = 0, before = 0
  for char in date_text(day).bytes {
    branches = @nodes[node].branches
    before += branches.sum(branch => if branch.char < char {
      @nodes[branch.target].count
    } else {
      0
    })

    node = branches.first_where(branch => branch.char == char)?.target else return (before, false)
  }

  (before, @nodes[node].count == 1)
}

// Returns the day that has `rank` others before it.
pub fn Calendar.day(self, rank: Int) -> Int {
  require 0 <= rank < @count()

  var node = 0, left = rank, text = ""
  for _ in 0..date_length {
    for Branch { char, target } in @nodes[node].branches {
      if left < @nodes[target].count {
        text.push(char)
        node = target
        break
      }

      left -= @nodes[target].count
    }
  }

  day_of(:text(text)) else panic("only dates are counted")
}
