import ./page

test "a speech about the spoon is colored by the fern and the shirt" {
  fallen = [
    Incident { thing: :fern, feeling: :slight },
    Incident { thing: :shirt, feeling: :kindness },
  ]
  expect page.lines(outburst(:spoon, fallen, 0)).join("\n") == """
    "It's fine," says Martin. "It's just that the spoon..." Something gives way.

    (glaring) "I brought that spoon back from two brown leaves. It gets thirsty.
    It can't just say so."

    (almost smiling) "How is a spoon supposed to get a job, all damp and covered
    in shellfish?"

    "So that's how I feel about the spoon." He looks as confused as you are.

    """
}

test "the mood follows what fell" {
  slight = Incident { thing: :fern, feeling: :slight }
  kindness = Incident { thing: :shirt, feeling: :kindness }
  expect mood_of([slight, slight]) == :sore
  expect mood_of([slight, kindness]) == :mixed
  expect mood_of([kindness, kindness]) == :warm
}

test "only a slight that hangs on the edge shows through a denial" {
  is_slight = each(true, false)
  var ledge = Ledge.new()
  _ = ledge.add(:fern, if is_slight { :slight } else { :kindness })
  _ = ledge.add(:shirt, :slight)
  expect denial(ledge, 0) == :prose(denials[0])

  _ = ledge.add(:faucet, :slight)
  expect denial(ledge, 0)
    == :prose(if is_slight { "{denials[0]} {tells(:chores)[0]}" } else { denials[0] })
}

expect naming("A THING is a\nTHING. That THING!", "oboe") == "An oboe is an oboe. That oboe!"
expect naming("A THING is a THING.", "bus") == "A bus is a bus."

test "every hint names the trifle, in a tone that shows how he felt" {
  (feeling, tones) = each(
    (ledge.Feeling.slight, "(bitterly) (coldly) (jaw tight) (voice rising) (glaring)"),
    (ledge.Feeling.kindness, "(softly) (welling up) (almost smiling) (tenderly)"),
  )
  for thing in Thing.all {
    :prose(text) = hint(Incident { thing, feeling }, :oboe) else panic("a hint is prose")
    expect tones.contains("{text.cut(')').0})")
    expect text.contains("oboe") and not text.contains("THING")
    expect not text.contains(" a oboe") and not text.contains("A oboe")
  }
}

test "a slight on the edge shows its own subject" {
  (subject, sign) = each(
    (Subject.belongings, "his own possessions"),
    (Subject.money, "the change jar"),
    (Subject.ambitions, "misunderstood in his lifetime"),
    (Subject.company, "how far open his door is"),
    (Subject.chores, "wiping a counter"),
  )
  var ledge = Ledge.new()
  things = Thing.all.filter(thing => thing.subject == subject)
  for thing in things[..3] { _ = ledge.add(thing, :slight) }
  expect denial(ledge, 0) is :prose(text) and text.contains(sign)
}
