// Whether friends keep count.
import ./scene { Choice, Scene }

pub const pizza = Scene {
  setup: """
    You paid for the pizza, half anchovy. Martin ate five slices to your three, and is now slowly
    patting his pockets.
    """,
  hint: """
    There's no such thing as half a THING. There's five eighths, and it tastes of little fish.
    """,
  familiar: Choice {
    deed: "You tell him to forget it.",
    hurt: """
      I can't forget it. I've been carrying eleven dollars and a quarter around like a stone. Let me
      pay what I owe.
      """,
    glad: """
      You didn't count. My last roommate had a spreadsheet. I hadn't known a meal could just be
      over.
      """,
  },
  polite: Choice {
    deed: "You work out his share to the cent.",
    hurt: """
      You counted my slices. I thought we were having dinner, and it turns out that I was running a
      tab.
      """,
    glad: """
      Eleven twenty-five, and done. I slept like a baby. I love knowing that I don't owe anyone
      anything.
      """,
  },
}

pub const taxi = Scene {
  setup: """
    You miss the last train, and Martin pays for the taxi. The driver sings along to Dolly Parton
    the whole way over the bridge.
    """,
  hint: """
    You're halfway across a river with a THING, someone's begging Jolene, and the numbers just keep
    going up.
    """,
  familiar: Choice {
    deed: "You say you'll get the next one.",
    hurt: """
      Which next one? When? I've had to open a column for it. I just like things to be settled.
      """,
    glad: """
      You said there'd be a next one. People who plan to stick around don't bother settling up.
      """,
  },
  polite: Choice {
    deed: "You send him half before you're upstairs.",
    hurt: """
      My phone pinged on the stairs. I'd been generous for forty seconds. Can't I ever just treat
      you?
      """,
    glad: """
      Before the second landing! I never had to bring it up. Do you know how I dread bringing it up?
      """,
  },
}

pub const heater = Scene {
  setup: """
    The electric bill has doubled. You both know about the little orange heater that ticks all night
    beside Martin's feet.
    """,
  hint: "Yes, a THING glows in the dark and ticks. Some people have cold toes. It's not a crime.",
  familiar: Choice {
    deed: "You split the bill evenly, as always.",
    hurt: """
      You paid for my feet. Now I can't turn it on without feeling kept. I'd rather have the true
      figure.
      """,
    glad: """
      You looked at that bill, and you looked at my socks, and you said 'halves'. Friends don't do
      the math.
      """,
  },
  polite: Choice {
    deed: "You ask him to cover the difference.",
    hurt: """
      You itemized my circulation. I thought we were a household, not two accounts with one door.
      """,
    glad: "You gave me a number and I paid it. Now it's my warmth. I own it outright.",
  },
}

pub const lamp = Scene {
  setup: """
    Demonstrating a tennis serve, Martin breaks your lamp. It was shaped like a pineapple. He is
    standing in the pieces with his wallet out.
    """,
  hint: "One moment it's fifteen-love, and the next there's tropical THING all over the floor.",
  familiar: Choice {
    deed: "You say you never liked it anyway.",
    hurt: """
      You wouldn't let me pay, so now I've broken it forever. If you'd named a price it would be
      over.
      """,
    glad: "You loved that thing, and you lied to my face sooner than take my money. I nearly wept.",
  },
  polite: Choice {
    deed: "You say that thirty dollars should do it.",
    hurt: """
      You had the figure ready. I keep wondering what else in here you've priced. I wouldn't have
      charged you.
      """,
    glad: "Thirty dollars, and I was a free man. It's so restful when a thing has a price.",
  },
}

pub const ticket = Scene {
  setup: """
    The raffle ticket that Martin bought with your loose change has won fifty dollars and a large
    ham. He lays both on the table and waits.
    """,
  hint: "Nobody expects a THING to come with that much pork. And then whose is it? Legally?",
  familiar: Choice {
    deed: "You put it all toward a household feast.",
    hurt: "I still don't know whose ham I ate. I couldn't taste it. I need to know what's whose.",
    glad: "You said 'we won'. We! No shares, no percentages. I've kept the bone.",
  },
  polite: Choice {
    deed: "You divide it all exactly, with a ruler.",
    hurt: """
      You measured the ham. We had one piece of luck between us, and you made it into two small
      ones.
      """,
    glad: "You even allowed for the bone. It's the fairest thing that has ever happened to me.",
  },
}

pub const rug = Scene {
  setup: """
    Martin has bought a rug for the living room, with a cross-eyed tiger on it. He has left the
    receipt on top, either by accident or not.
    """,
  hint: "A THING has stripes, it lies there looking at its own nose, and somebody paid for that.",
  familiar: Choice {
    deed: "You thank him for the lovely present.",
    hurt: "A present! It was ninety dollars. I ironed the receipt. Shared costs should be shared.",
    glad: """
      You just let me give you something. I was sick when I saw I'd left the price out, and you
      never looked.
      """,
  },
  polite: Choice {
    deed: "You leave half the price on the counter.",
    hurt: "I found the cash. It was a gift, and you made me a shop. I hate it when we keep count.",
    glad: """
      Forty-five dollars, squared up with the edge of the counter. You read a receipt the way it was
      meant.
      """,
  },
}
