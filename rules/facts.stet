// What has to stay true of a record's values for its verdicts to stay the same, given that its
// shape and its identifiers' matches do. A fact names nodes, and holds none of their values.

import ../model/exact { Exact }
import ./language { Relation }
import ./quality { Quality }

// `number` and `day` hold a node, and `step` holds a position in a list of Steps.
pub type Operand = constant(Exact) | number(Size) | day(Size) | step(Size)

pub type Operator = add | multiply

// One step of arithmetic, which only uses earlier steps.
pub data Step { left: Operand, operator: Operator, right: Operand }

pub type Fact =
  | quality(node: Size, quality: Quality, holds: Bool)
  | compare(Operand, Relation, Operand)
  | precedes(Size, Size)  // One node's text sorts strictly before another's.

// Parts that all have to pass, each of which adds its facts to one list. A pass rests on the facts
// of every part, but a failure rests only on the first part that failed.
pub type Conjunction { start: Size, part_start: Size, cause: List<Fact>? = none }

pub fn Conjunction.new(facts: [Fact]) -> Conjunction {
  Conjunction { start: facts.size, part_start: facts.size }
}

// Call this after each part.
pub fn Conjunction.add(edit self, passed: Bool, edit facts: List<Fact>) {
  if not passed and @cause is none { @cause = facts.split_off(@part_start) }
  @part_start = facts.size
}

// Returns whether every part passed.
pub fn Conjunction.finish(take self, edit facts: List<Fact>) -> Bool {
  cause = take @cause else return true
  facts.truncate(@start)
  facts.append(cause)
  false
}
