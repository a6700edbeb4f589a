// What has to stay true of a record's values for its verdicts to stay the same, given that its
// shape and its identifiers' matches do. A fact names nodes, and holds none of their values.

import ../model/exact { Exact }
import ./language { Relation }
import ./quality { Quality }

// `number` and `day` hold a node, and `step` holds a position in a list of Steps.
pub type Operand = constant(Exact) | number(Size) | day(Size) | step(Size)

pub type Operator = add | multiply

// One step of arithmetic, which only uses earlier steps.
pub data Step { left: Operand, operator: Operator, right: Operand }

pub type Fact =
  | quality(node: Size, quality: Quality, holds: Bool)
  | compare(Operand, Relation, Operand)
  | precedes(Size, Size)  // One node's text sorts strictly before another's.

// A fact, or the position of a list of reasons that several verdicts may rest on.
pub type Reason = fact(Fact) | shared(Size)

// Adds the facts that `reasons` come to. A shared list is used up, so its facts are added once.
// allow(may-not-terminate): A shared list only names earlier ones.
pub fn gather(take reasons: List<Reason>, edit shared: [List<Reason>], edit facts: List<Fact>) {
  for reason in take reasons {
    match take reason {
      :fact(fact) => facts.push(fact)
      :shared(index) => gather(replace(edit shared[index], []), edit shared, edit facts)
    }
  }
}
