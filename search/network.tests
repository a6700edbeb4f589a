type Small = Int where -6 <= it <= 6
type Slack = Int where 0 <= it <= 8

fn span(low: Int, high: Int) -> Bounds {
  Bounds { low: Integer.from_int(low), high: Integer.from_int(high) }
}

test "a solution is never lost" (a: Small, b: Small, slack: [Slack; 6], is_product: Bool) {
  var network = Network(), budget = Budget(100_000)
  x = network.add_cell(span(a - slack[0], a + slack[1]))
  y = network.add_cell(span(b - slack[2], b + slack[3]))
  c = if is_product { a * b } else { a + b }
  z = network.add_cell(span(c - slack[4], c + slack[5]))
  network.constrain(if is_product { :product(x, y, z) } else { :sum(x, y, z) })
  expect network.settle(edit budget)
  expect network.fix(x, Integer.from_int(a), edit budget)
  expect network.fix(y, Integer.from_int(b), edit budget)
  expect network.bounds[z] == span(c, c)
}

test "fixed cells settle exactly when they meet the constraint" {
  (a, b, c) = (each(-2..=2), each(-2..=2), each(-2..=2))
  cases: List<(Constraint, Bool)> = [
    (:sum(0, 1, 2), a + b == c),
    (:product(0, 1, 2), a * b == c),
    (:at_most(0, 1, 1), a < b),
    (:differs(0, 1), a != b),
    (:apart(0, 1, Frozen.of(span(-3, -2))), -3 <= a - b <= -2),
    (
      :among(0, Frozen.of(Choices.sorted([Integer.from_int(-1), Integer.from_int(1)]))),
      a.abs() == 1,
    ),
  ]

  for (constraint, holds) in cases {
    var network = Network(), budget = Budget(1_000)
    for value in [a, b, c] { _ = network.add_cell(span(value, value)) }
    network.constrain(constraint)
    expect network.settle(edit budget) == holds
  }
}

test "fixing one factor finds the other, and can be undone" {
  var network = Network(), budget = Budget(1_000)
  (x, y, z) =
    (network.add_cell(span(1, 99)), network.add_cell(span(1, 99)), network.add_cell(span(12, 12)))
  network.constrain(:product(x, y, z))
  expect network.settle(edit budget)
  mark = network.mark()
  expect not network.fix(x, Integer.from_int(5), edit budget)
  network.undo(mark)
  expect network.fix(x, Integer.from_int(4), edit budget)
  expect network.fixed_since(mark) == [x, y] and network.bounds[y] == span(3, 3)
}

test "a long chain settles in linear time, and a cycle's conflict is found once a cell is fixed" {
  var network = Network(), budget = Budget(200_000)
  for _ in 0..1_000 { _ = network.add_cell(span(0, 1 << 60)) }
  for cell in 1..1_000 { network.constrain(:at_most(cell - 1, cell, 1)) }
  expect network.settle(edit budget) and budget.left > 190_000
  network.constrain(:at_most(1, 0, 1))
  expect network.settle(edit budget)
  expect not network.fix(0, Integer.from_int(1 << 50), edit budget)
}
