// A whole month that starts with those things, so they come before the news.
pub fn month_with(first: [Thing], familiar_subjects: [Subject], news: Subject) -> Deal {
  order = first + Thing.all.filter(thing => not first.has(thing))
  days = order[..28].map(thing => Day { thing, menu: [:familiar, :polite] })
  Deal { days, familiar_subjects, news }
}

test "a seed always deals the same 28 different things" (seed: Int) {
  deal = Deal.new(seed)
  expect deal == Deal.new(seed)
  expect deal.days.size == 28 and Set.of(deal.days.map(day => day.thing)).size == 28
  expect Subject.all.count(subject => deal.wanted(subject, is_after_news: false) == :polite)
    is 2..=3
}

test "whatever you choose, the first outburst is about the spoon, by day 6" (
  seed: Int,
  manners: [Manner; 28],
) {
  deal = Deal.new(seed)
  var ledge = Ledge.new(), trifles = List<Thing>()
  for at, day in deal.days[..6] {
    fallen = ledge.add(day.thing, deal.feeling_about(day.thing, manners[at]))
    if not fallen.is_empty() { trifles.push(day.thing) }
  }

  expect trifles.first() == :spoon
}

expect Deal.new(1) != Deal.new(2)

test "the news concerns a subject with three scenes or more in days 15 to 28" (seed: Int) {
  deal = Deal.new(seed)
  expect deal.days.last_items(14).count(day => day.thing.subject == deal.news) >= 3
}

test "the news can be about any subject, and isn't always the one with most scenes left" {
  deals = List.filled_by(100, seed => Deal.new(seed))
  for subject in Subject.all { expect deals.any(deal => deal.news == subject) }
  expect deals.any(
    deal => deal.days[14..].count(day => day.thing.subject == deal.news) == 3
      and Subject.all.any(other => deal.days[14..].count(day => day.thing.subject == other) > 3)
  )
}

test "one wish turns around on day 15, and no other" (seed: Int) {
  deal = Deal.new(seed)
  for at, day in deal.days {
    was_wanted = deal.familiar_subjects.has(day.thing.subject)
    is_wanted = if at >= 14 and day.thing.subject == deal.news {
      not was_wanted
    } else {
      was_wanted
    }

    expect (deal.feeling_about(day.thing, :familiar) == :kindness) == is_wanted
    expect (deal.feeling_about(day.thing, :polite) == :slight) == is_wanted
  }
}

test "a seed deals the days, menus and first wishes that it did before there was news" {
  deal = Deal.new(6)
  expect deal.days.map(day => day.thing.name).join(" ")
    == """
      taxi lasagna umbrella bicycle spoon fern ticket loaf thermometer rug bus lamp faucet sweater
      pizza cupcake skillet heater puppet mustache vase suitcase telescope novel wardrobe quiz shelf
      freezer
      """.replace("\n", " ")
  expect deal.days.map(day => day.menu[0].name[..1]).join("") == "ffppffpffffpfppfppppfffpppfp"
  expect Set.of(deal.familiar_subjects) == Set.of([Subject.money, :chores])
}
