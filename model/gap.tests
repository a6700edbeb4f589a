fn cents(count: Int) -> Exact { Exact(Integer.from_int(count), 2) }

expect "{size_between(cents(2_533), cents(2_524))}" == "at least 0.01 and below 0.1"
expect "{size_between(cents(2_534), cents(2_524))}" == "at least 0.1 and below 1"
expect "{size_between(cents(0), cents(25_000))}" == "at most -100 and above -1000"
expect "{size_between(cents(-50), cents(-50))}" == "zero"

test "a size's ends are the first and the last gap that have it" (left: i32, right: i32) {
  size = size_between(cents(left), cents(right))
  (low, high) = ends_of(size, 2)
  gap = Integer.from_int(Int(left) - right)
  expect low.compare(gap) <= 0 and gap.compare(high) <= 0
  sizes = [low.sub_int(1), low, high, high.add_int(1)].map(units => {
    size_between(Exact(units, 2), cents(0))
  })

  expect sizes.map(each => each == size) == [false, true, true, false]
}
