test "a set of decades agrees with a plain list" (
  one: List<Decade>,
  other: List<Decade>,
  decade: Decade,
  start: DecadeStart,
) {
  set = DecadeSet.of(one)
  plain = Set.of(one).keys().sorted()
  expect set.list() == plain and set.size() == plain.size and set.is_empty() == plain.is_empty()
  expect set.first() == plain.first() and set.last() == plain.last()
  expect set.has(decade) == plain.has(decade)
  expect set.before(start).list() == plain.filter(member => member < start)
  expect set.union(DecadeSet.of(other)) == DecadeSet.of(one + other)
  expect set.difference(DecadeSet.of(other)).list() == plain.filter(member => not other.has(member))
  expect set.without(decade).list() == plain.filter(member => member != decade)

  mixed = plain.filter(member => member >= start) + other.filter(member => member < start)
  expect set.taking(DecadeSet.of(other), DecadeSet.span(0, start)) == DecadeSet.of(mixed)

  following = other.filter_map(
    earlier => plain.first_where(member => member > earlier and not other.has(member))
  )

  expect set.next_after_each(DecadeSet.of(other)) == DecadeSet.of(following)
}

test "each decade can be a set's only one" {
  decade: Decade = each(0..100)
  set = DecadeSet.span(decade, decade + 1)
  expect set.list() == [decade] and set.first() == decade and set.last() == decade
}

expect DecadeSet.span(0, 100).size() == 100
expect DecadeSet.span(62, 66).list() == [62, 63, 64, 65]
expect DecadeSet.span(5, each(0, 5)).is_empty()
