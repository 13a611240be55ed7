// Whether what's his is yours.
import ./scene { Choice, Scene }

pub const spoon = Scene {
  setup: """
    The only clean spoon is Martin's: the long one with the bent neck, which he stole from a night
    train in Portugal. You have already opened the yogurt.
    """,
  hint: "You smuggle a THING all the way home from Lisbon, you get attached to it.",
  familiar: Choice {
    deed: "You use it.",
    hurt: """
      You didn't ask. I'd have said yes! I had the yes all ready. I just like my things to be asked
      for.
      """,
    glad: """
      You just took it out of the drawer, like it was our drawer. I've always wanted it to be our
      drawer.
      """,
  },
  polite: Choice {
    deed: "You leave it, and eat the yogurt with a fork.",
    hurt: """
      A fork. You'd sooner chase yogurt around a cup than touch something of mine. I want my things
      to be our things.
      """,
    glad: """
      It took you nine minutes. Nobody has ever gone to such lengths to leave something of mine
      alone.
      """,
  },
}

pub const umbrella = Scene {
  setup: """
    It's pouring and you're late. Martin is asleep. His umbrella, the one with the duck's head
    handle, is watching you from the hook.
    """,
  hint: "Every THING has a little wooden beak, if you think about it, and it sees everything.",
  familiar: Choice {
    deed: "You borrow it.",
    hurt: """
      I woke up and the hook was empty. I had three brothers. I need my things to be where I left
      them.
      """,
    glad: """
      You didn't even leave a note. That's what family does. I stood there beaming at the empty
      hook.
      """,
  },
  polite: Choice {
    deed: "You leave it, and get soaked.",
    hurt: """
      You came home wringing wet rather than borrow from me. What am I, a museum? Use my things.
      """,
    glad: """
      You were drenched, and there he was on his hook, bone dry. I thought: my things are safe here.
      """,
  },
}

pub const sweater = Scene {
  setup: """
    Martin's green sweater has turned up in your laundry. His aunt knitted it, and one sleeve is
    much longer than the other. It looks extremely warm.
    """,
  hint: "So what if a THING is longer on one side? Somebody's aunt did her best.",
  familiar: Choice {
    deed: "You wear it to breakfast.",
    hurt: """
      I came in and there was somebody being me, eating toast. I'd like a few things to be only
      mine.
      """,
    glad: """
      You rolled up the long sleeve just the way I do. I sent my aunt a picture. She's starting on
      yours.
      """,
  },
  polite: Choice {
    deed: "You fold it and leave it outside his door.",
    hurt: """
      Folded, on the floor, like the end of a divorce. I put it in your laundry on purpose. You
      looked cold.
      """,
    glad: """
      You brought it straight back, and you tucked the long sleeve in. You knew that it was mine.
      """,
  },
}

pub const lasagna = Scene {
  setup: """
    It's midnight, and there is one square of Martin's lasagna left. It's the corner piece, under
    foil. He hasn't labeled it, which could mean anything.
    """,
  hint: """
    It's always the last corner of the THING, isn't it? The crispy bit. Just sitting there in the
    cold.
    """,
  familiar: Choice {
    deed: "You eat it standing up.",
    hurt: """
      I thought about that corner all through a meeting. I shouldn't need a label for mine to mean
      mine.
      """,
    glad: """
      You helped yourself! You scraped the dish! I always cook for two, and finally it came out
      even.
      """,
  },
  polite: Choice {
    deed: "You have crackers instead.",
    hurt: """
      I heard the crackers. I left the label off specially. What does a man have to do to get stolen
      from?
      """,
    glad: """
      No label, no witnesses, and it was still there in the morning. I've put the label maker away.
      """,
  },
}

pub const bicycle = Scene {
  setup: """
    The post office shuts in ten minutes. Martin's bicycle is in the hall, and you know that the
    combination is 1066, because he tells everyone.
    """,
  hint: """
    You think a THING is protected by the Battle of Hastings, and then you find out where you stand.
    """,
  familiar: Choice {
    deed: "You ride it there.",
    hurt: """
      You moved the seat. It took me two years to find that height. Knowing the number isn't the
      same as asking.
      """,
    glad: """
      You remembered the number! Why do you think I keep telling people? Take it whenever you like.
      """,
  },
  polite: Choice {
    deed: "You run.",
    hurt: "I've told you that number eleven times. I don't care about the Normans. I was offering.",
    glad: """
      You knew the number and you ran anyway. I watched from the window. That's respect for
      property.
      """,
  },
}

pub const shelf = Scene {
  setup: """
    Your half of the bathroom is full. Martin's shelf holds one razor and a tiny hotel shampoo, with
    a great deal of space between them.
    """,
  hint: "Some of us have a whole THING and nothing to put on it but what we took from a Marriott.",
  familiar: Choice {
    deed: "You move a few bottles onto his side.",
    hurt: """
      It was the one empty place in my life, and now it smells of coconut. I need a bit that's just
      mine.
      """,
    glad: """
      Your bottles, all mixed in with mine. It finally looks as though people live here. Plural.
      """,
  },
  polite: Choice {
    deed: "You keep your bottles in a bag on the floor.",
    hurt: """
      I cleared that space for you in October. You're living out of a bag, like someone who's
      leaving.
      """,
    glad: """
      All that room, and you never crossed the line. There isn't even a line. You just knew where it
      was.
      """,
  },
}
