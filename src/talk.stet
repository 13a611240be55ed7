// The evening's conversation: what Martin says to a question, an apology or a guess.
import ./command { Intent }
import ./deal { Deal }
import ./guesses { Guesses }
import ./ledge { Feeling, Ledge, Outcome }
import ./news
import ./page { Paragraph }
import ./scenes/catalog { scene_of }
import ./speech { in_turn }
import ./things { Subject, Thing }
import ./wishes

// After a misstep, he won't talk any more that evening.
pub data Reply { said: List<Paragraph>, is_misstep: Bool = false }

pub fn remark(text: Str) -> Reply { Reply { said: [:prose(text)] } }

const confessions: List<Text> = [
  "Martin lets out a breath that he seems to have been holding for days.",
  "\"Oh, that? That was nothing,\" says Martin. There's a pause.",
  "Martin addresses the radiator.",
  "\"Well, since you bring it up,\" says Martin, instantly.",
]

const reliefs: List<Text> = [
  "His shoulders come down an inch.",
  "He looks around for the rest of the grievance, but it's gone.",
  "He puts the kettle on, with enough water for two.",
]

const floods: List<Text> = [
  "\"You remember that?\" Martin's whole face gives way.",
  "\"I never thanked you,\" says Martin, and grips the table.",
  "Martin makes a noise like a bath emptying.",
]

const afterthoughts: List<Text> = ["And the", "Oh, and the", "Not to mention the"]

// He's given only the names, so his words can't depend on how he feels or on what has fallen.
pub fn say_back(intent: Intent) -> Paragraph {
  match intent {
    :ask(named, _) => :prose("\"You're asking about {listed(named)}?\"")
    :sorry(named) => :prose("\"You're apologizing for {listed(named)}?\"")
    :guess(named) =>
      :prose("\"You think it's about {named.map(subject => subject.name).join(" and ")}?\"")
  }
}

fn listed(named: [Thing]) -> Text {
  var text = ""
  for at, thing in named {
    if at > 0 {
      text.add(if at == named.size - 1 { " and " } else { ", " })
    }

    text.add("the {thing.name}")
  }

  text
}

// What he really felt, in his own words.
fn truth(deal: Deal, thing: Thing, feeling: Feeling) -> Text {
  scene = scene_of(thing)
  choice = scene.choice(deal.manner_behind(thing, feeling))
  match feeling {
    :slight => choice.hurt
    :kindness => choice.glad
  }
}

fn already_settled(thing: Thing) -> Text { "\"We've done the {thing.name},\" says Martin." }

pub fn ask(edit ledge: Ledge, deal: Deal, thing: Thing, can_flood: Bool) -> Reply {
  // Counting what's resolved varies the wording from one answer to the next.
  turn = ledge.incidents.count(incident => incident.status is :resolved(_))
  match ledge.ask(thing, can_flood) {
    :settled => remark(already_settled(thing))
    :fine => Reply {
      said: [:prose("\"The {thing.name}? That's fine. Why, what have you heard?\"")],
      is_misstep: true,
    }
    :confession => Reply {
      said: [
        :prose("{in_turn(confessions, turn)} \"{truth(deal, thing, :slight)}\""),
        :prose("{in_turn(reliefs, turn)} That's the {thing.name} cleared away."),
      ],
    }
    :gratitude(swept) => {
      var said: List<Paragraph> = [
        :prose("{in_turn(floods, turn)} \"{truth(deal, thing, :kindness)}\""),
      ]
      for at, other in swept {
        said.push(
          :prose("\"{in_turn(afterthoughts, at)} {other.name}! {truth(deal, other, :kindness)}\"")
        )
      }

      Reply { said }
    }
  }
}

fn apology_answer(deal: Deal, thing: Thing, outcome: Outcome?) -> Text {
  match outcome {
    none => already_settled(thing)
    some(:cleared) =>
      "\"The {thing.name}. Yes. {truth(deal, thing, :slight)}\" That's cleared away."
    some(:caught) => """
      "The {thing.name}? I hadn't even said anything. {truth(deal, thing, :slight)}" He's amazed
      that you noticed.
      """
    some(:taken_back) => """
      "You're sorry about the {thing.name}? Oh. I'd thought that was a nice thing you did on
      purpose." You watch him take it down from wherever he'd been keeping it.
      """
    some(:thanked) => panic("an apology never earns thanks")
  }
}

pub fn apologize(edit ledge: Ledge, deal: Deal, named: [Thing]) -> Reply {
  addressed = ledge.incidents.filter(incident => named.has(incident.thing))
  ledge.apologize(named)
  Reply {
    said: addressed.map(
      incident => Paragraph.prose(apology_answer(deal, incident.thing, incident.apology_outcome()))
    ),
    is_misstep: addressed.any(incident => incident.apology_outcome() == :taken_back),
  }
}

pub fn guess(edit guesses: Guesses, deal: Deal, subject: Subject) -> Reply {
  guesses.make(subject, deal.news)
  if guesses.is_right {
    wish = wishes.wording(subject, deal.wanted(subject, is_after_news: true))
    return Reply {
      said: [
        :prose("Martin sits down. \"How did you know?\""),
        news.told(deal),
        :prose("So now he wants you to {wish}. He looks like himself again."),
      ],
    }
  }

  parting = if guesses.has_one_left() { "Good night." } else { "And I won't discuss it again." }
  Reply {
    said: [:prose("\"It isn't about {subject.name},\" says Martin. \"{parting}\"")],
    is_misstep: true,
  }
}
