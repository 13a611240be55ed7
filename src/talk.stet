// The evening's conversation: what Martin says to a question, an apology or a guess.
import ./calendar { Phase }
import ./command { Intent }
import ./deal { Deal }
import ./guesses { Guesses }
import ./ledge { Feeling, Ledge, Outcome }
import ./news
import ./page { Paragraph }
import ./scenes/catalog { scene_of }
import ./speech { in_turn }
import ./things { Subject, Thing }
import ./wishes

// What his answers need to know about this evening.
pub data Evening {
  trifle: Thing?,   // what set off this evening's outburst, which he won't discuss
  can_flood: Bool,  // he isn't preoccupied with his news
  has_guess_left: Bool,
}

// After a misstep, he won't talk any more that evening.
pub data Reply { said: List<Paragraph>, is_misstep: Bool = false }

fn remark(text: Str) -> Reply { Reply { said: [:prose(text)] } }

// Says why he won't listen to the line. That's free, so it isn't given the news or the ledge.
pub fn refusal(intent: Intent, phase: Phase, guesses: Guesses, has_news_come: Bool) -> Text? {
  if intent is :guess(named) { return guess_refusal(named, phase, guesses, has_news_come) }
  match phase {
    :morning => "You can talk this evening."
    :evening => none
    :night | :over => "He snores, pointedly."
  }
}

fn guess_refusal(named: [Subject], phase: Phase, guesses: Guesses, has_news_come: Bool) -> Text? {
  if not has_news_come { return "There's nothing to guess yet." }
  if guesses.is_right { return "You've already guessed his news." }
  if not guesses.has_one_left() {
    return "You've had your two guesses. He won't discuss it again."
  }

  if phase == :morning {
    return "You can talk this evening, and make your guess then."
  }

  if phase != :evening {
    return "He snores, pointedly. You can only guess while he's up."
  }

  match named {
    [] => "A guess needs a subject: {news.subjects}."
    [subject] if guesses.denied.has(subject) =>
      "\"I've already told you that it isn't about {subject.name},\" says Martin."
    [_] => none
    else => "\"One subject at a time,\" says Martin."
  }
}

// Answers a line that he hasn't refused.
pub fn answer(
  edit ledge: Ledge,
  edit guesses: Guesses,
  deal: Deal,
  intent: Intent,
  evening: Evening,
) -> Reply {
  match intent {
    :ask(named, subjects) => ask(edit ledge, deal, named, subjects, evening)
    :sorry(named) => apologize(edit ledge, deal, named, evening.trifle)
    :guess(named) => guess(edit guesses, deal, named[0])
  }
}

// He's given only the names, so his words can't depend on how he feels or on what has fallen.
pub fn say_back(intent: Intent) -> Paragraph {
  match intent {
    :ask(named, _) => :prose("\"You're asking about {listed(named)}?\"")
    :sorry(named) => :prose("\"You're apologizing for {listed(named)}?\"")
    :guess(named) =>
      :prose("\"You think it's about {named.map(subject => subject.name).join(" and ")}?\"")
  }
}

fn listed(named: [Thing]) -> Text {
  var text = ""
  for at, thing in named {
    if at > 0 {
      text.add(if at == named.size - 1 { " and " } else { ", " })
    }

    text.add("the {thing.name}")
  }

  text
}

pub const check_dropped = Paragraph.prose("\"My mistake,\" says Martin.")
pub const nothing_to_confirm = Paragraph.prose("Martin isn't waiting for an answer.")

// What he really felt, in his own words.
fn truth(deal: Deal, thing: Thing, feeling: Feeling) -> Text {
  scene = scene_of(thing)
  choice = scene.choice(deal.manner_behind(thing, feeling))
  match feeling {
    :slight => choice.hurt
    :kindness => choice.glad
  }
}

fn already_settled(thing: Thing) -> Text { "\"We've done the {thing.name},\" says Martin." }

fn not_about(trifle: Thing) -> Paragraph {
  :prose("Martin stares at you. \"It isn't about the {trifle.name}.\"")
}

fn ask(
  edit ledge: Ledge,
  deal: Deal,
  named: [Thing],
  subjects: [Subject],
  evening: Evening,
) -> Reply {
  match ledge.remembered(named) {
    [] if not subjects.is_empty() and evening.has_guess_left =>
      remark("\"What about it?\" says Martin. To guess his news, type \"guess\" and one subject.")
    [] => remark("\"About what?\" says Martin. Your diary has the names to use.")
    [thing] if thing == evening.trifle => Reply { said: [not_about(thing)] }
    [thing] => ask_about(edit ledge, deal, thing, evening.can_flood)
    else => remark("\"One thing at a time,\" says Martin, of all people.")
  }
}

const confessions: List<Text> = [
  "Martin lets out a breath that he seems to have been holding for days.",
  "\"Oh, that? That was nothing,\" says Martin. There's a pause.",
  "Martin addresses the radiator.",
  "\"Well, since you bring it up,\" says Martin, instantly.",
]

const reliefs: List<Text> = [
  "His shoulders come down an inch.",
  "He looks around for the rest of the grievance, but it's gone.",
  "He puts the kettle on, with enough water for two.",
]

const floods: List<Text> = [
  "\"You remember that?\" Martin's whole face gives way.",
  "\"I never thanked you,\" says Martin, and grips the table.",
  "Martin makes a noise like a bath emptying.",
]

const afterthoughts: List<Text> = ["And the", "Oh, and the", "Not to mention the"]

fn ask_about(edit ledge: Ledge, deal: Deal, thing: Thing, can_flood: Bool) -> Reply {
  // Counting what's resolved varies the wording from one answer to the next.
  turn = ledge.incidents.count(incident => incident.status is :resolved(_))
  match ledge.ask(thing, can_flood) {
    :settled => remark(already_settled(thing))
    :fine => Reply {
      said: [:prose("\"The {thing.name}? That's fine. Why, what have you heard?\"")],
      is_misstep: true,
    }
    :confession => Reply {
      said: [
        :prose("{in_turn(confessions, turn)} \"{truth(deal, thing, :slight)}\""),
        :prose("{in_turn(reliefs, turn)} That's the {thing.name} cleared away."),
      ],
    }
    :gratitude(swept) => {
      var said: List<Paragraph> = [
        :prose("{in_turn(floods, turn)} \"{truth(deal, thing, :kindness)}\""),
      ]
      for at, other in swept {
        said.push(
          :prose("\"{in_turn(afterthoughts, at)} {other.name}! {truth(deal, other, :kindness)}\"")
        )
      }

      Reply { said }
    }
  }
}

fn apology_answer(deal: Deal, thing: Thing, outcome: Outcome?) -> Text {
  match outcome {
    none => already_settled(thing)
    some(:cleared) =>
      "\"The {thing.name}. Yes. {truth(deal, thing, :slight)}\" That's cleared away."
    some(:caught) => """
      "The {thing.name}? I hadn't even said anything. {truth(deal, thing, :slight)}" He's amazed
      that you noticed.
      """
    some(:taken_back) => """
      "You're sorry about the {thing.name}? Oh. I'd thought that was a nice thing you did on
      purpose." You watch him take it down from wherever he'd been keeping it.
      """
    some(:thanked) => panic("an apology never earns thanks")
  }
}

fn apologize(edit ledge: Ledge, deal: Deal, named: [Thing], trifle: Thing?) -> Reply {
  if ledge.remembered(named).is_empty() {
    return remark("\"Sorry for what, exactly?\" Martin waits. Nothing has been cleared.")
  }

  discussed = named.filter(thing => thing != trifle)
  addressed = ledge.incidents.filter(incident => discussed.has(incident.thing))
  ledge.apologize(discussed)

  var said = addressed.map(
    incident => Paragraph.prose(apology_answer(deal, incident.thing, incident.apology_outcome()))
  )
  if trifle is some(thing) and named.has(thing) { said.push(not_about(thing)) }
  Reply { said, is_misstep: addressed.any(incident => incident.apology_outcome() == :taken_back) }
}

fn guess(edit guesses: Guesses, deal: Deal, subject: Subject) -> Reply {
  guesses.make(subject, deal.news)
  if guesses.is_right {
    wish = wishes.wording(subject, deal.wanted(subject, is_after_news: true))
    return Reply {
      said: [
        :prose("Martin sits down. \"How did you know?\""),
        news.told(deal),
        :prose("So now he wants you to {wish}. He looks like himself again."),
      ],
    }
  }

  parting = if guesses.has_one_left() { "Good night." } else { "And I won't discuss it again." }
  Reply {
    said: [:prose("\"It isn't about {subject.name},\" says Martin. \"{parting}\"")],
    is_misstep: true,
  }
}
