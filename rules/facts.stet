// What has to stay true of a record's values for its verdicts to stay the same, given that its
// shape and its identifiers' matches do. A fact names nodes, and holds none of their values.

import ../model/dates { day_of }
import ../model/exact { Exact }
import ../model/gap { GapSize }
import ../model/record { Record }
import ../model/selector { Place }
import ./language { Relation }
import ./quality { Quality }

// `number` and `day` hold a node, and `result` holds a position in a list of Operations.
pub type Operand = constant(Exact) | number(Size) | day(Size) | result(Size)

// What a formula comes to in this record, and how to work it out for another.
pub data Amount { value: Exact, operand: Operand }

pub fn constant(value: Exact) -> Amount { Amount { value, operand: :constant(value) } }

pub fn number_at(record: Record, node: Size) -> Amount? {
  :number(value) = record.values[node] else return none
  Amount { value, operand: :number(node) }
}

pub fn day_at(record: Record, node: Size) -> Amount? {
  Amount { value: Exact.from_int(try day_of(record.values[node])), operand: :day(node) }
}

pub type Operator = add | multiply

// An addition or a multiplication, which only uses the results of earlier ones.
pub data Operation { left: Operand, operator: Operator, right: Operand }

pub type Fact =
  | quality(node: Size, quality: Quality, holds: Bool)
  | compare(Operand, Relation, Operand)
  | gap(Operand, Operand, GapSize, listed_at: Place)  // Of the first minus the second.
  | precedes(Size, Size)  // One node's text sorts strictly before another's.

// A fact, or the position of a list of reasons that several verdicts may rest on.
pub type Reason = fact(Fact) | shared(Size)

// Adds the facts that `reasons` come to. A shared list is used up, so its facts are added once.
// allow(may-not-terminate): A shared list only names earlier ones.
pub fn gather(take reasons: List<Reason>, edit shared: [List<Reason>], edit facts: List<Fact>) {
  for reason in take reasons {
    match take reason {
      :fact(fact) => facts.push(fact)
      :shared(index) => gather(replace(edit shared[index], []), edit shared, edit facts)
    }
  }
}
