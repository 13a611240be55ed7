// Whether help is a favor or a verdict.
import ./scene { Choice, Scene }

pub const fern = Scene {
  setup: """
    Martin is away overnight, and his fern is drooping. He has nursed it back from two brown fronds,
    on a schedule that he keeps in his head.
    """,
  hint: "I brought that THING back from two brown leaves. It gets thirsty. It can't just say so.",
  familiar: Choice {
    deed: "You water it.",
    hurt: """
      It was meant to droop. It was a planned droop. When you do my jobs, I hear that I'm doing them
      wrong.
      """,
    glad: """
      I remembered on the train and felt ill. And I came home, and someone had just helped. Unasked!
      """,
  },
  polite: Choice {
    deed: "You trust his schedule.",
    hurt: """
      It was lying on the floor, practically, and you walked by. I can't be the only one who notices
      things.
      """,
    glad: "It looked like death, and you trusted me. It's so nice to be assumed to have a system.",
  },
}

pub const skillet = Scene {
  setup: """
    Martin's iron skillet has been on the stove for three days. It was his grandmother's, and the
    black crust is either dirt or heritage.
    """,
  hint: "It takes three generations to build up that kind of crust on a THING.",
  familiar: Choice {
    deed: "You give it a good scrub.",
    hurt: """
      That was sixty years of onions. If I've left something, it's because I'm handling it. My way.
      """,
    glad: """
      It was just dirt. I'd been too scared of it to start. And you simply rolled up your sleeves.
      """,
  },
  polite: Choice {
    deed: "You cook around it.",
    hurt: """
      Three days you cooked around it, like a traffic island. I was drowning that week. You could
      have pitched in.
      """,
    glad: """
      Everyone else who has lived here went at it with soap. You left it to me. Grandma would have
      liked you.
      """,
  },
}

pub const shirt = Scene {
  setup: """
    Martin's interview is tomorrow, and his lucky shirt, the one with tiny lobsters, is sitting wet
    in the machine. He's out.
    """,
  hint: "How is a THING supposed to get a job, all damp and covered in shellfish?",
  familiar: Choice {
    deed: "You dry it and iron it.",
    hurt: """
      The ironing is how I calm down. I came home with all that panic and nothing to flatten. Leave
      me my jobs.
      """,
    glad: """
      It was on the hanger, still warm. I hadn't asked. I never can ask. You even did between the
      claws.
      """,
  },
  polite: Choice {
    deed: "You leave his laundry to him.",
    hurt: """
      I wore it damp. You'd been home all evening, listening to it beep. I wish you'd just step in.
      """,
    glad: "You let it be. I have a whole ritual, collar first, and I got to do every bit of it.",
  },
}

pub const wardrobe = Scene {
  setup: """
    Martin is four hours into building a Swedish wardrobe. There are seven screws left over, and you
    can see that he has the diagram upside down.
    """,
  hint: """
    They give you a THING and a little cartoon Swede, and at the end there are always seven bits
    left.
    """,
  familiar: Choice {
    deed: "You pick up a screwdriver and join in.",
    hurt: """
      I was about to turn it over myself. Now it's a thing we built. I wanted to have done one on my
      own.
      """,
    glad: """
      The diagram shows two people, you know. I'd been looking at the second one for hours. And then
      there you were.
      """,
  },
  polite: Choice {
    deed: "You let him work it out.",
    hurt: """
      The diagram shows two people. There's a cross through the man on his own. I shouldn't have to
      ask for a hand.
      """,
    glad: "You could see it, and you let me get there. It sways, but I did it all myself.",
  },
}

pub const faucet = Scene {
  setup: """
    The faucet has dripped since New Year, when Martin announced that he would fix it. He has bought
    a wrench. It's a five-minute job.
    """,
  hint: "A THING goes plink, plink, plink, all night, at a man who has already bought the tool.",
  familiar: Choice {
    deed: "You fix it while he's at work.",
    hurt: """
      I came home and heard the silence. I was working up to it. When I say I'll do a job, it's
      mine.
      """,
    glad: """
      It had been saying my name every two seconds for weeks. You took it off my list and never
      mentioned it.
      """,
  },
  polite: Choice {
    deed: "You put a sponge under it and wait.",
    hurt: """
      The sponge is worse. It's so patient. Couldn't you see that I needed someone to take over?
      """,
    glad: """
      A sponge. It said, 'Martin has this in hand.' Nobody has ever waited for me to get around to
      it.
      """,
  },
}

pub const freezer = Scene {
  setup: """
    It's Martin's turn to defrost the freezer. The ice has closed over a bag of peas, which can
    still be seen, like a mammoth.
    """,
  hint: """
    Things get preserved in a THING, you know. Small, green, round things. Scientists will find
    them.
    """,
  familiar: Choice {
    deed: "You go at it with a hair dryer.",
    hurt: """
      It was my turn. It's on the chart. Having your turn done for you is the loudest criticism
      there is.
      """,
    glad: """
      It had got too big for me to face, and you just did it. You freed the peas. Never mind whose
      turn it was.
      """,
  },
  polite: Choice {
    deed: "You respect the chore chart.",
    hurt: """
      Yes, it was my turn. It's been my turn since it was frost. Sometimes a person needs rescuing
      from his turn.
      """,
    glad: """
      You went without peas sooner than take my turn. You believe in the chart. You believe in me.
      """,
  },
}
