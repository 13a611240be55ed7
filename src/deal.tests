test "a seed always deals the same 28 different things" (seed: Int) {
  deal = Deal.new(seed)
  expect deal == Deal.new(seed)
  expect deal.days.size == 28 and Set.of(deal.days.map(day => day.thing)).size == 28
  expect Subject.all.count(subject => deal.wanted(subject) == :polite) is 2..=3
}

test "whatever you choose, the first outburst is about the spoon, by day 6" (
  seed: Int,
  manners: [Manner; 28],
) {
  deal = Deal.new(seed)
  var ledge = Ledge.new(), trifles = List<Thing>()
  for at, day in deal.days[..6] {
    fallen = ledge.add(day.thing, deal.feeling_about(day.thing, manners[at]))
    if not fallen.is_empty() { trifles.push(day.thing) }
  }

  expect trifles.first() == :spoon
}

expect Deal.new(1) != Deal.new(2)
