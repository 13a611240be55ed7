import ./scenes/scene { Manner }
import ./things { Subject }

// Martin wants this manner on the thing's subject, and the opposite on the rest.
fn wanting(manner: Manner, thing: Thing) -> Deal {
  familiar_subjects =
    Subject.all.filter(subject => (subject == thing.subject) == (manner == :familiar))
  Deal { days: [], familiar_subjects, news: thing.subject }
}

// Four more slights on its subject push the thing off.
fn ledge_with(thing: Thing, feeling: Feeling, has_fallen: Bool) -> Ledge {
  var ledge = Ledge.new()
  _ = ledge.add(thing, feeling)
  if has_fallen {
    others = Thing.all.filter(other => other != thing and other.subject == thing.subject)
    for other in others[..4] { _ = ledge.add(other, :slight) }
  }

  ledge
}

fn Reply.text(self) -> Text {
  @said.filter_map(paragraph => if paragraph is :prose(text) { copy text } else { none }).join(" ")
}

// Which of the scene's four admissions he made.
fn Reply.admissions(self, thing: Thing) -> List<Text> {
  written = scene_of(thing)
  [written.familiar.hurt, written.familiar.glad, written.polite.hurt, written.polite.glad].filter(
    line => @text().contains(line)
  )
}

test "a slight gets his hurt line for what you did, however it's cleared" {
  for thing in Thing.all {
    written = scene_of(thing)
    for (wanted, hurt) in [
      (Manner.polite, written.familiar.hurt),
      (Manner.familiar, written.polite.hurt),
    ] {
      deal = wanting(wanted, thing)

      var ledge = ledge_with(thing, :slight, true)
      asked = ask(edit ledge, deal, thing)
      expect asked.text().ends_with("That's the {thing.name} cleared away.")

      ledge = ledge_with(thing, :slight, true)
      cleared = apologize(edit ledge, deal, [thing])
      expect cleared.text().starts_with("\"The {thing.name}. Yes.")

      ledge = ledge_with(thing, :slight, false)
      caught = apologize(edit ledge, deal, [thing])
      expect caught.text().starts_with("\"The {thing.name}? I hadn't even said anything.")

      for reply in [asked, cleared, caught] { expect reply.admissions(thing) == [hurt] }
    }
  }
}

test "a kindness gets his glad line for what you did" {
  for thing in Thing.all {
    written = scene_of(thing)
    for (wanted, glad) in [
      (Manner.polite, written.polite.glad),
      (Manner.familiar, written.familiar.glad),
    ] {
      var ledge = ledge_with(thing, :kindness, true)
      expect ask(edit ledge, wanting(wanted, thing), thing).admissions(thing) == [glad]
    }
  }
}

test "each kindness in a flood gets its own glad line" {
  var ledge = ledge_with(:spoon, :kindness, true)
  for thing in [Thing.taxi, :fern, :oboe] { _ = ledge.add(thing, :kindness) }

  flood = ask(edit ledge, wanting(:familiar, :spoon), :spoon)
  expect Thing.all.flat_map(thing => flood.admissions(thing))
    == [scene_of(:spoon).familiar.glad, scene_of(:taxi).polite.glad, scene_of(:fern).polite.glad]
}

test "he takes a kindness back once, and admits nothing" {
  deal = wanting(:polite, :fern)
  var ledge = ledge_with(:fern, :kindness, each(true, false))
  reply = apologize(edit ledge, deal, [:fern])
  expect reply.text().starts_with("\"You're sorry about the fern? Oh.")
  expect reply.admissions(:fern).is_empty()
  expect apologize(edit ledge, deal, [:fern]) == remark("\"We've done the fern,\" says Martin.")
}

test "asking too soon doesn't give away how he took it" {
  var slighted = ledge_with(:fern, :slight, false), pleased = ledge_with(:fern, :kindness, false)
  expect ask(edit slighted, wanting(:polite, :fern), :fern)
    == ask(edit pleased, wanting(:familiar, :fern), :fern)
}
