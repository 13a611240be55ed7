import ./deal { month_with }
import ./game {
  Game, after_guessing, cause, deal_of, enter, evening_of, finish, ledge_of, mostly_slights,
  tells_news, text_of, todays_thing,
}
import ./page
import ./things { Thing }

test "the ending lists what he wanted on each subject, and before and after on one" {
  turned = each(Subject.all)
  var familiar_subjects = List<Subject>(), wishes = List<Text>()
  for (subject, familiar, polite) in [
    (Subject.belongings, "treat his things as yours", "leave his things alone"),
    (:money, "stop counting", "settle up to the cent"),
    (:ambitions, "tell him the truth", "cheer him on"),
    (:company, "come in without being asked", "let him be alone sometimes"),
    (:chores, "pitch in", "trust him with his own jobs"),
  ] {
    is_familiar = each(true, false)
    if is_familiar { familiar_subjects.push(subject) }
    (first, opposite) = if is_familiar { (familiar, polite) } else { (polite, familiar) }
    wishes.push(
      "* {first}" + if subject == turned { ", but after the call, {opposite}" } else { "" }
    )
  }

  deal = month_with([], familiar_subjects, news: turned)
  said = narrate(Ledge.new(), deal, Guesses.new())
  expect said.has(:rows(wishes)) and said.has(news.told(deal))
  expect said.has(:prose("The phone call was about {turned.name}. As Martin tells it:"))
  expect page.lines(said).all(line => line.size < 80)
}

// Every incident is a kindness that was thanked, or else one that was taken back.
fn kindnesses(count: Int, is_thanked: Bool) -> Ledge {
  things = Thing.all[..count]
  var ledge = Ledge.new()
  for thing in things { _ = ledge.add(thing, :kindness) }
  if not is_thanked { ledge.apologize(things) }
  for thing in things { _ = ledge.ask(thing, can_flood: true) }
  ledge
}

test "each ending tells its own story" {
  (ledge, opening, verdict) = each(
    (kindnesses(6, false), "Martin's room is empty", "-12. You end as strangers (ending 1"),
    (kindnesses(6, true), "Martin renews the lease", "12. You end as tenants (ending 2"),
    (kindnesses(12, true), "Martin signs for another", "24. You end as friends (ending 3"),
    (kindnesses(18, true), "The lease is on the table", "36. You end as family (ending 4"),
  )
  said = narrate(ledge, Deal.new(6), Guesses.new())
  expect said[1] is :prose(text) and text.starts_with(opening)
  expect said.last() == :prose("Warmth: {verdict} of 4).")
}

test "the picture has a row for each position, up to the edge" {
  var ledge = Ledge.new()
  for thing in [Thing.oboe, :loaf, :novel, :spoon, :shelf, :fern] { _ = ledge.add(thing, :slight) }
  expect picture(ledge.incidents) == :rows([
    "| (-novel) (-fern)",
    "| (-shelf)",
    "| (-loaf)",
    "| (-spoon)",
    "| (-oboe)",
    "'========== the edge ==========",
  ])
}

test "the ending shows each incident once, and adds them up" {
  var game = evening_of(5, picks: mostly_slights)
  _ = enter(edit game, "ask lasagna")
  expect text_of(narrate(ledge_of(game), deal_of(game), Guesses.new())).ends_with("""
    Still waiting (2):
    | (-spoon)
    |
    | (-bicycle)
    |
    |
    '========== the edge ==========
    Spoken, but never understood (2): -taxi -umbrella
    Resolved (1): +lasagna
    Warmth: -4. You end as strangers (ending 1 of 4).
    """)
}

test "the ending tells the news, and what your guess earned" {
  (lines, verdict): (List<Str>, Str) = each(
    ([], "You never guessed it, which earned no warmth."),
    (["guess money", "guess company"], "You never guessed it, which earned no warmth."),
    (["guess chores"], "Your first guess was right, which earned 4 warmth."),
    (["guess money", "guess chores"], "Your second guess was right, which earned 2 warmth."),
  )
  var game = after_guessing(lines)
  expect finish(edit game).contains("however it looks.\"\n{verdict}")
}

test "a right guess on the last evening counts in the ending" {
  var game = evening_of(28)
  expect tells_news(edit game, "guess chores")
  said = finish(edit game)
  expect said.contains("Your first guess was right, which earned 4 warmth.")
  expect said.contains("Warmth: -6.")
}

// A listener asks about all that fell. A learner also remembers what that showed about a subject.
type Player = silent | listener | learner

fn ending_for(player: Player, seed: Int) -> Ending {
  var game = Game.new(seed)
  while game.phase != :over {
    subject = todays_thing(game).subject
    has_learned = ledge_of(game).incidents
      .any(past => past.thing.subject == subject and past.status is :resolved(_))
    _ = if player == :learner and has_learned {
      cause(edit game, :kindness)
    } else {
      enter(edit game, "1")
    }

    if player != :silent {
      for fallen in ledge_of(game).incidents.filter(incident => incident.status is :spoken(_)) {
        _ = enter(edit game, "ask {fallen.thing.name}")
      }
    }

    _ = enter(edit game, "")
  }

  earned_by(ledge_of(game).warmth())
}

test "the closer you listen, the better it usually ends" {
  (player, usual) = each(
    (Player.silent, Ending.strangers),
    (Player.listener, Ending.friends),
    (Player.learner, Ending.family),
  )
  endings = List.filled_by(100, seed => ending_for(player, seed))
  expect endings.count(reached => reached == usual) > 60
}
