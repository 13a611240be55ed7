fn slights(things: [Thing]) -> Ledge {
  var ledge = Ledge.new()
  for thing in things { _ = ledge.add(thing, :slight) }
  ledge
}

fn Ledge.statuses(self) -> List<Status> { @incidents.map(incident => incident.status) }

test "a trifle pushes its own subject by two, a neighbor by one, and the rest not at all" {
  expect slights([:umbrella, :spoon]).statuses() == [:waiting(2), :waiting(0)]
  expect slights([:fern, :spoon]).statuses() == [:waiting(1), :waiting(0)]
  expect slights([:oboe, :spoon]).statuses() == [:waiting(0), :waiting(0)]
}

test "two incidents hang on the edge until a third falls with them" {
  var ledge = slights([:umbrella, :sweater, :lasagna, :shelf])
  expect ledge.statuses() == [:waiting(4), :waiting(4), :waiting(2), :waiting(0)]
  expect ledge.add(:spoon, :kindness).map(fallen => fallen.thing) == [:umbrella, :sweater, :lasagna]
  expect ledge.statuses()
    == [:spoken(:spoon), :spoken(:spoon), :spoken(:spoon), :waiting(2), :waiting(0)]
}

test "an outburst leaves an unrelated incident hanging" {
  ledge = slights([:oboe, :loaf, :novel, :umbrella, :sweater, :lasagna, :shelf, :spoon])
  expect ledge.statuses()[0] == :waiting(4)
  expect ledge.statuses()[3] == :spoken(:spoon)
}

// The umbrella and the sweater have fallen, and the rest are waiting.
fn after_an_outburst() -> Ledge {
  Ledge {
    incidents: [
      Incident { thing: :umbrella, feeling: :slight, status: :spoken(:spoon) },
      Incident { thing: :sweater, feeling: :kindness, status: :spoken(:spoon) },
      Incident { thing: :fern, feeling: :kindness },
      Incident { thing: :oboe, feeling: :kindness },
      Incident { thing: :spoon, feeling: :slight },
    ],
  }
}

fn Ledge.changes(self) -> List<(Thing, Status)> {
  before = after_an_outburst().incidents
  @incidents.filter(now => not before.has(now)).map(now => (now.thing, now.status))
}

test "asking clears a slight that fell, once" {
  var ledge = after_an_outburst()
  expect ledge.ask(:umbrella, can_flood: true) == :confession
  expect ledge.ask(:umbrella, can_flood: true) == :settled
  expect ledge.changes() == [(:umbrella, :resolved(:cleared))]
}

test "whatever is still waiting is fine" {
  var ledge = after_an_outburst()
  expect ledge.ask(each(Thing.spoon, Thing.fern), can_flood: true) == :fine
  expect ledge.changes().is_empty()
}

test "gratitude sweeps along the waiting kindnesses on related subjects" {
  var ledge = after_an_outburst()
  expect ledge.ask(:sweater, can_flood: true) == :gratitude([:fern])
  expect ledge.changes() == [(:sweater, :resolved(:thanked)), (:fern, :resolved(:thanked))]
}

test "an apology clears, catches or takes back what it names" {
  var ledge = after_an_outburst()
  ledge.apologize([:spoon, :oboe, :umbrella, :spoon, :taxi])
  expect ledge.changes() == [
    (:umbrella, :resolved(:cleared)),
    (:oboe, :resolved(:taken_back)),
    (:spoon, :resolved(:caught)),
  ]
}

test "an apology that names nothing clears nothing" {
  var ledge = after_an_outburst()
  ledge.apologize([])
  expect ledge.changes().is_empty()
}

test "warmth rises for a slight cleared or caught, and falls for a kindness taken back" {
  var ledge = after_an_outburst()
  expect ledge.warmth() == 0

  (thing, warmth) =
    each((Thing.umbrella, 2), (Thing.spoon, 2), (Thing.sweater, -3), (Thing.fern, -3))
  ledge.apologize([thing])
  expect ledge.warmth() == warmth
}

test "without a flood, thanks resolve only the kindness that you asked about" {
  var ledge = after_an_outburst()
  expect ledge.ask(:sweater, can_flood: false) == :gratitude([])
  expect ledge.changes() == [(:sweater, :resolved(:thanked))]
}
