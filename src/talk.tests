import ./deal { month_with }
import ./game {
  Game, enter, evening_of, free_answer, ledge_of, mostly_slights, only_kindnesses, prompt_of,
  refuses, status_of, text_of,
}
import ./scenes/scene { Manner }
import ./things { Subject }

// Martin wants this manner on the thing's subject, and the opposite on the rest. The thing and the
// others all come before the news.
fn wanting(manner: Manner, thing: Thing, others: [Thing] = []) -> Deal {
  familiar_subjects =
    Subject.all.filter(subject => (subject == thing.subject) == (manner == :familiar))
  month_with([thing] + others, familiar_subjects, news: thing.subject)
}

// Four more slights on its subject push the thing off.
fn ledge_with(thing: Thing, feeling: Feeling, has_fallen: Bool) -> Ledge {
  var ledge = Ledge.new()
  _ = ledge.add(thing, feeling)
  if has_fallen {
    others = Thing.all.filter(other => other != thing and other.subject == thing.subject)
    for other in others[..4] { _ = ledge.add(other, :slight) }
  }

  ledge
}

fn Reply.text(self) -> Text {
  @said.filter_map(paragraph => if paragraph is :prose(text) { copy text } else { none }).join(" ")
}

// Which of the scene's four admissions he made.
fn Reply.admissions(self, thing: Thing) -> List<Text> {
  written = scene_of(thing)
  [written.familiar.hurt, written.familiar.glad, written.polite.hurt, written.polite.glad].filter(
    line => @text().contains(line)
  )
}

test "a slight gets his hurt line for what you did, however it's cleared" {
  for thing in Thing.all {
    written = scene_of(thing)
    for (wanted, hurt) in [
      (Manner.polite, written.familiar.hurt),
      (Manner.familiar, written.polite.hurt),
    ] {
      deal = wanting(wanted, thing)

      var ledge = ledge_with(thing, :slight, true)
      asked = ask_about(edit ledge, deal, thing, can_flood: true)
      expect asked.text().ends_with("That's the {thing.name} cleared away.")

      ledge = ledge_with(thing, :slight, true)
      cleared = apologize(edit ledge, deal, [thing], trifle: none)
      expect cleared.text().starts_with("\"The {thing.name}. Yes.")

      ledge = ledge_with(thing, :slight, false)
      caught = apologize(edit ledge, deal, [thing], trifle: none)
      expect caught.text().starts_with("\"The {thing.name}? I hadn't even said anything.")

      for reply in [asked, cleared, caught] { expect reply.admissions(thing) == [hurt] }
    }
  }
}

test "a kindness gets his glad line for what you did" {
  for thing in Thing.all {
    written = scene_of(thing)
    for (wanted, glad) in [
      (Manner.polite, written.polite.glad),
      (Manner.familiar, written.familiar.glad),
    ] {
      var ledge = ledge_with(thing, :kindness, true)
      expect ask_about(edit ledge, wanting(wanted, thing), thing, can_flood: true).admissions(thing)
        == [glad]
    }
  }
}

test "each kindness in a flood gets its own glad line" {
  var ledge = ledge_with(:spoon, :kindness, true)
  others = [Thing.taxi, :fern, :oboe]
  for thing in others { _ = ledge.add(thing, :kindness) }

  flood = ask_about(edit ledge, wanting(:familiar, :spoon, others), :spoon, can_flood: true)
  expect Thing.all.flat_map(thing => flood.admissions(thing))
    == [scene_of(:spoon).familiar.glad, scene_of(:taxi).polite.glad, scene_of(:fern).polite.glad]
}

test "he takes a kindness back once, and admits nothing" {
  deal = wanting(:polite, :fern)
  var ledge = ledge_with(:fern, :kindness, each(true, false))
  reply = apologize(edit ledge, deal, [:fern], trifle: none)
  expect reply.text().starts_with("\"You're sorry about the fern? Oh.")
  expect reply.admissions(:fern).is_empty()
  expect apologize(edit ledge, deal, [:fern], trifle: none)
    == remark("\"We've done the fern,\" says Martin.")
}

test "asking too soon doesn't give away how he took it" {
  var slighted = ledge_with(:fern, :slight, false), pleased = ledge_with(:fern, :kindness, false)
  expect ask_about(edit slighted, wanting(:polite, :fern), :fern, can_flood: true)
    == ask_about(edit pleased, wanting(:familiar, :fern), :fern, can_flood: true)
}

// The rest play an evening of the game.

test "he keeps talking for as long as you ask about the right things" {
  var game = evening_of(5, picks: mostly_slights)
  expect enter(edit game, "ask taxi").contains("That's the taxi cleared away.")
  expect enter(edit game, "ask taxi").contains("We've done the taxi")
  _ = enter(edit game, "ask lasagna")
  expect status_of(game, :taxi) == :resolved(:cleared)
    and status_of(game, :lasagna) == :resolved(:thanked)
  expect status_of(game, :umbrella) == :spoken(:spoon) and game.phase == :evening
}

test "he answers for the choice that you really made" {
  number = each(1, 2)
  taxi = scene_of(:taxi)
  menu = prompt_of(Game.new(6))
  chosen = if menu.contains("{number}  {taxi.polite.deed}") { taxi.polite } else { taxi.familiar }

  var game = evening_of(5, picks: [number])
  was_slight = ledge_of(game).incidents[0].feeling == :slight
  expect enter(edit game, "ask taxi")
    .contains(text_of([:prose(if was_slight { chosen.hurt } else { chosen.glad })]))
}

test "a flood of gratitude names each kindness that it brings down" {
  var game = evening_of(5, picks: only_kindnesses)
  flood = enter(edit game, "ask taxi")
  expect flood.contains("And the bicycle!") and flood.contains("Oh, and the spoon!")
}

test "an apology clears what it names, and not the rest of the outburst" {
  var game = evening_of(5, picks: mostly_slights)
  reply = enter(edit game, "sorry about the taxi, the bicycle and the spoon")
  expect reply.contains("The taxi. Yes.") and reply.contains("The bicycle? I hadn't")
  expect reply.contains("It isn't about the spoon.")
  expect ledge_of(game).incidents.map(incident => incident.status)
    == [:resolved(:cleared), :spoken(:spoon), :spoken(:spoon), :resolved(:caught), :waiting(0)]
}

test "a misstep ends the evening, and you can try again tomorrow" {
  var game = evening_of(5, picks: mostly_slights)
  expect enter(edit game, each("ask bicycle", "sorry lasagna")).contains("gone to bed")
  expect free_answer(game, each("ask taxi", "sorry taxi")).starts_with("He snores")

  _ = enter(edit game, "")
  expect free_answer(game, "ask taxi").starts_with("You can talk this evening.")
  _ = enter(edit game, "1")
  expect enter(edit game, "ask taxi").contains("cleared away")
}

test "a vague line, or one about the future, costs nothing and clears nothing" {
  game = evening_of(5, picks: mostly_slights)
  expect refuses(game, each("sorry for everything", "sorry fern"), "Sorry for what, exactly?")
  expect refuses(game, each("ask", "ask fern"), "About what?")
  expect refuses(game, "ask taxi umbrella", "One thing at a time")
}

test "it isn't about the spoon, until the next day" {
  var game = evening_of(5, picks: mostly_slights)
  expect refuses(game, each("ask spoon", "sorry spoon"), "It isn't about the spoon.")

  for line in ["", "1", "sorry spoon"] { _ = enter(edit game, line) }
  expect status_of(game, :spoon) == :resolved(:caught)
}

test "an apology that takes back a kindness still leaves the evening's trifle alone" {
  var game = evening_of(5)
  reply = enter(edit game, "sorry spoon and taxi")
  expect reply.starts_with("\"You're sorry about the taxi? Oh.") and reply.ends_with("""
    wherever he'd been keeping it.
    Martin stares at you. "It isn't about the spoon."
    [Martin has gone to bed early. Press Enter to sleep.]
    """)

  rows = free_answer(game, "diary")
  expect rows.contains("taxi         (taken back)") and rows.contains("spoon        You use it.")
}
