// Whether he wants the truth or applause.
import ./scene { Choice, Scene }

pub const oboe = Scene {
  setup: """
    Martin has taken up the oboe again. He plays you the theme from Swan Lake, with a long gap
    before the high note, and asks what you think.
    """,
  hint: "A THING is supposed to sound like a dying swan. That is the whole point of the ballet.",
  familiar: Choice {
    deed: "You tell him the high note is flat.",
    hurt: """
      I know it's flat. I was there. I have a teacher for the truth, and I was hoping you'd do the
      clapping.
      """,
    glad: """
      It WAS flat! Everyone else says 'lovely' and leaves. You listened closely enough to wince.
      """,
  },
  polite: Choice {
    deed: "You applaud warmly.",
    hurt: """
      You started clapping in the gap. I hadn't finished. If I'm bad, I want someone to care enough
      to say so.
      """,
    glad: "Nobody has clapped since I was twelve. I know how it sounded. That's why it counted.",
  },
}

pub const loaf = Scene {
  setup: """
    After nine days of feeding a jar that he calls Gerald, Martin has baked a loaf. It weighs as
    much as a car battery. He watches you chew.
    """,
  hint: "You feed a THING for over a week, you give it a man's name, and does it rise?",
  familiar: Choice {
    deed: "You say that it's raw in the middle.",
    hurt: """
      You reviewed it with your mouth full. It was my first one. You don't critique a person's first
      one.
      """,
    glad: """
      Raw in the middle! That's something I can use. You spoke to me as one speaks to a baker.
      """,
  },
  polite: Choice {
    deed: "You ask for a second slice.",
    hurt: """
      I tried it afterward. It was putty. You asked for more, and now I can't believe anything you
      say.
      """,
    glad: """
      You had seconds. I could hear your jaw from across the room. That's what I call support.
      """,
  },
}

pub const novel = Scene {
  setup: """
    Martin hands you chapter one of his novel. It's about a lighthouse keeper who solves crimes. The
    first eleven pages describe fog.
    """,
  hint: "A THING needs time to emerge from the mist. You can't have the murder right away.",
  familiar: Choice {
    deed: "You suggest cutting ten pages.",
    hurt: """
      Six years, and the first thing anyone said was 'less'. I only needed to hear 'keep going'.
      """,
    glad: """
      You wrote in the margins. You treated it like a real book, that could be better. I've cut
      nine.
      """,
  },
  polite: Choice {
    deed: "You say you can't wait for chapter two.",
    hurt: """
      That's what my mother said, and she hadn't read it either. I wanted notes. I left wide
      margins.
      """,
    glad: "I started chapter two that night, because somebody couldn't wait. The fog lifts a bit.",
  },
}

pub const mustache = Scene {
  setup: """
    Martin has been growing a mustache for his passport photo. It has come in ginger, and mostly on
    the left. He turns to you in good light.
    """,
  hint: """
    One doesn't choose what color a THING comes in. And then border guards look at it for ten years.
    """,
  familiar: Choice {
    deed: "You advise him to shave.",
    hurt: """
      It was three weeks old. You don't say that about something three weeks old. It needed
      encouragement.
      """,
    glad: """
      Everyone at work let me walk around like that. You were the only one who told me the truth.
      """,
  },
  polite: Choice {
    deed: "You say he looks like a pilot.",
    hurt: """
      I've seen the photo now. You let me go in there. I count on you to tell me these things.
      """,
    glad: """
      A pilot. I've been saying 'folks' all week. I know it isn't true, but I stand differently.
      """,
  },
}

pub const vase = Scene {
  setup: """
    Martin brings home a vase from his Thursday pottery class. It leans, and it's leaking quietly
    onto the mail. He's thinking of selling them.
    """,
  hint: "Not every THING has to stand up straight and hold water. Envelopes dry.",
  familiar: Choice {
    deed: "You point out the leak.",
    hurt: """
      I had my thumb over the hole. I was hoping for one evening as an artist before the inspection.
      """,
    glad: """
      You went straight to the flaw, like a real dealer. Nobody bothers unless they think you can
      improve.
      """,
  },
  polite: Choice {
    deed: "You offer to be his first customer.",
    hurt: """
      You tried to buy it while it was dripping on you. That's pity. I'd rather have had an opinion.
      """,
    glad: """
      My first customer! I told the whole class. A person can go a long way on one bit of faith.
      """,
  },
}

pub const puppet = Scene {
  setup: """
    Martin is rehearsing for an open mic with a puppet, a depressed badger named Keith. You can see
    his lips move. The show is on Friday.
    """,
  hint: """
    Anyone can speak for a THING without moving their lips. Try it when the woodland creature is
    sad.
    """,
  familiar: Choice {
    deed: "You tell him the act isn't ready.",
    hurt: """
      I was already terrified. Keith wouldn't come out of his bag. All we needed was 'break a leg'.
      """,
    glad: """
      You saved us from a room full of strangers. It takes a friend to say 'not yet'. Keith agrees.
      """,
  },
  polite: Choice {
    deed: "You laugh in all the right places.",
    hurt: """
      You laughed at the part about his divorce. That isn't a joke. I needed a director, not an
      audience.
      """,
    glad: "You laughed, and I thought, well, that's one. One is all I've ever needed to go on.",
  },
}
