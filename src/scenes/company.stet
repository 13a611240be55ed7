// Whether a closed door is an invitation.
import ./scene { Choice, Scene }

pub const cupcake = Scene {
  setup: """
    It's Martin's birthday, and he has said twice that he wants no fuss. Through the kitchen door
    you see him looking at one cupcake, with one unlit candle.
    """,
  hint: "A THING only comes around once a year, and there it sits, with nobody holding a match.",
  familiar: Choice {
    deed: "You burst in, singing.",
    hurt: """
      I said it twice. That minute by myself is my favorite of the year. When I go quiet, I mean it.
      """,
    glad: """
      I'd been sitting there for forty minutes with the door ajar. Thank God you never listen.
      """,
  },
  polite: Choice {
    deed: "You slip a card under the door and let him be.",
    hurt: """
      I saw your feet. They came up to the door, and they went away. Nobody means 'no fuss'. Come
      in.
      """,
    glad: """
      I said no fuss, and you believed me. It's the first time anyone has. It was a perfect minute.
      """,
  },
}

pub const quiz = Scene {
  setup: """
    Your team is one short for the pub quiz. Martin, who knows every capital city, has just settled
    down in his robe with a jigsaw of some beans.
    """,
  hint: """
    What good is it, knowing that the capital of the THING is Ouagadougou, when you're already in
    your robe?
    """,
  familiar: Choice {
    deed: "You drag him along.",
    hurt: """
      I'd been looking forward to those beans since Monday. I can't say no, so I need you not to
      ask.
      """,
    glad: """
      You said 'we need you', and you threw my shoes at me. I always want to come. I just have to be
      fetched.
      """,
  },
  polite: Choice {
    deed: "You leave him to his evening.",
    hurt: """
      One short. You went in one short, sooner than ask me. I had my clothes on under the robe.
      """,
    glad: "You needed me, and you still let me stay home. I finished all the edges. It was bliss.",
  },
}

pub const suitcase = Scene {
  setup: """
    Martin is back a day early from his father's. He's sitting on his suitcase in the dark hall,
    still in his coat, holding a bag of plums.
    """,
  hint: """
    Sometimes a THING comes home early, and doesn't turn the light on, and all it was given was
    fruit.
    """,
  familiar: Choice {
    deed: "You sit down on the floor next to him.",
    hurt: """
      I'd had two days of being looked at. I needed ten minutes of being nobody, and I had to offer
      you a plum.
      """,
    glad: """
      You didn't even take a plum. You just sat there. I hadn't known how I was going to get up.
      """,
  },
  polite: Choice {
    deed: "You tiptoe past and give him room.",
    hurt: """
      You stepped over me. Very gently, I'll give you that. I don't sit in hallways in order to be
      alone.
      """,
    glad: """
      You left the light off and asked me nothing. He asks me things all day. It was so good to be
      home.
      """,
  },
}

pub const thermometer = Scene {
  setup: """
    Martin has the flu, and has shut himself in with a thermometer and a documentary about eels. A
    note on his door says DON'T MIND ME.
    """,
  hint: "A THING can be a hundred and two degrees and still have to swim to the Sargasso Sea.",
  familiar: Choice {
    deed: "You go in with soup, and stay for the eels.",
    hurt: "I was damp, and I had to host. When I crawl off somewhere, I'd like to be left there.",
    glad: """
      You walked right past the note. You risked your health. I only write those notes to see who
      will.
      """,
  },
  polite: Choice {
    deed: "You do as the note says.",
    hurt: """
      You didn't mind me. For three days I lay there, not being minded. I'd hoped that you would
      knock.
      """,
    glad: """
      You read the note and obeyed it. I got to be disgusting in private. That's real nursing.
      """,
  },
}

pub const telescope = Scene {
  setup: """
    At two in the morning you hear Martin carrying his telescope up to the roof. There's a comet,
    which won't be back for four hundred years.
    """,
  hint: """
    A THING like that goes by once in four centuries, with its tail out, and it's freezing up there.
    """,
  familiar: Choice {
    deed: "You follow him up with a blanket.",
    hurt: """
      It was going to be just me and the infinite. Then it was me, you and the infinite. I need some
      time alone.
      """,
    glad: "I bumped every stair on purpose, and you came. Now there's somebody else who saw it.",
  },
  polite: Choice {
    deed: "You let him have the sky to himself.",
    hurt: """
      I bumped every stair on purpose. I said 'look at that' out loud, to a chimney. I wanted
      company.
      """,
    glad: "I know you were awake. You let me have it all to myself, and I felt wonderfully small.",
  },
}

pub const bus = Scene {
  setup: """
    You get on the morning bus and see Martin at the back, with his headphones on, peeling an egg.
    He hasn't noticed you. The next seat is free.
    """,
  hint: """
    You can be right at the back of a THING, with a lap full of eggshell, and still see who gets on.
    """,
  familiar: Choice {
    deed: "You go and sit with him.",
    hurt: """
      That's my twenty minutes. It's the only time I'm not anybody's anything. I couldn't finish the
      egg.
      """,
    glad: """
      You chose to sit with me, in public, when you get me at home for free. There was nothing in
      the headphones.
      """,
  },
  polite: Choice {
    deed: "You stay up front and let him ride in peace.",
    hurt: """
      I moved my bag for you. I watched the back of your head for eleven stops. Always come and sit
      with me.
      """,
    glad: """
      You saw me, and you studied that poster about gum disease for eleven stops. What a gift
      privacy is.
      """,
  },
}
