import ./page
import ./things { Thing }

test "the ending lists what he wanted on each subject, and before and after on one" {
  turned = each(Subject.all)
  var familiar_subjects = List<Subject>(), wishes = List<Text>()
  for (subject, familiar, polite) in [
    (Subject.belongings, "treat his things as yours", "leave his things alone"),
    (:money, "stop counting", "settle up to the cent"),
    (:ambitions, "tell him the truth", "cheer him on"),
    (:company, "come in without being asked", "let him be alone sometimes"),
    (:chores, "pitch in", "trust him with his own jobs"),
  ] {
    is_familiar = each(true, false)
    if is_familiar { familiar_subjects.push(subject) }
    (first, opposite) = if is_familiar { (familiar, polite) } else { (polite, familiar) }
    wishes.push(
      "* {first}" + if subject == turned { ", but after the call, {opposite}" } else { "" }
    )
  }

  deal = Deal { days: [], familiar_subjects, news: turned }
  said = narrate(Ledge.new(), deal, Guesses.new())
  expect said.has(:rows(wishes)) and said.has(news.told(deal))
  expect said.has(:prose("The phone call was about {turned.name}. As Martin tells it:"))
  expect page.lines(said).all(line => line.size < 80)
}

// Every incident is a kindness that was thanked, or else one that was taken back.
fn kindnesses(count: Int, is_thanked: Bool) -> Ledge {
  things = Thing.all[..count]
  var ledge = Ledge.new()
  for thing in things { _ = ledge.add(thing, :kindness) }
  if not is_thanked { ledge.apologize(things) }
  for thing in things { _ = ledge.ask(thing) }
  ledge
}

test "each ending tells its own story" {
  (ledge, opening, verdict) = each(
    (kindnesses(6, false), "Martin's room is empty", "-12. You end as strangers (ending 1"),
    (kindnesses(6, true), "Martin renews the lease", "12. You end as tenants (ending 2"),
    (kindnesses(12, true), "Martin signs for another", "24. You end as friends (ending 3"),
    (kindnesses(18, true), "The lease is on the table", "36. You end as family (ending 4"),
  )
  said = narrate(ledge, Deal.new(6), Guesses.new())
  expect said[1] is :prose(text) and text.starts_with(opening)
  expect said.last() == :prose("Warmth: {verdict} of 4).")
}

test "the picture has a row for each position, up to the edge" {
  var ledge = Ledge.new()
  for thing in [Thing.oboe, :loaf, :novel, :spoon, :shelf, :fern] { _ = ledge.add(thing, :slight) }
  expect picture(ledge.incidents) == :rows([
    "| (-novel) (-fern)",
    "| (-shelf)",
    "| (-loaf)",
    "| (-spoon)",
    "| (-oboe)",
    "'========== the edge ==========",
  ])
}
