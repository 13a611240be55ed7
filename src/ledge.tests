fn slights(things: [Thing]) -> Ledge {
  var ledge = Ledge.new()
  for thing in things { _ = ledge.add(thing, :slight) }
  ledge
}

fn Ledge.statuses(self) -> List<Status> { @incidents.map(incident => incident.status) }

test "a trifle pushes its own subject by two, a neighbor by one, and the rest not at all" {
  expect slights([:umbrella, :spoon]).statuses() == [:waiting(2), :waiting(0)]
  expect slights([:fern, :spoon]).statuses() == [:waiting(1), :waiting(0)]
  expect slights([:oboe, :spoon]).statuses() == [:waiting(0), :waiting(0)]
}

test "one incident hangs on the edge until another falls with it" {
  var ledge = slights([:umbrella, :sweater, :lasagna])
  expect ledge.statuses() == [:waiting(4), :waiting(2), :waiting(0)]
  expect ledge.add(:spoon, :kindness).map(fallen => fallen.thing) == [:umbrella, :sweater]
  expect ledge.statuses() == [:spoken(:spoon), :spoken(:spoon), :waiting(2), :waiting(0)]
}

test "an outburst leaves an unrelated incident hanging" {
  ledge = slights([:oboe, :loaf, :novel, :umbrella, :sweater, :lasagna, :spoon])
  expect ledge.statuses()[0] == :waiting(4)
  expect ledge.statuses()[3] == :spoken(:spoon)
}
