// The day the lease is up: Martin's decision, and the first look at the ledge.
import ./deal { Deal }
import ./guesses { Guesses }
import ./ledge { Incident, Ledge, edge }
import ./news
import ./page { Paragraph }
import ./things { Subject }
import ./wishes

pub type Ending = strangers | tenants | friends | family

pub fn earned_by(warmth: Int) -> Ending {
  if warmth < 0 { return :strangers }
  if warmth < 15 { return :tenants }
  if warmth < 35 { :friends } else { :family }
}

fn story(ending: Ending) -> Text {
  match ending {
    :strangers => """
      Martin's room is empty, and vacuumed. He has found a place nearer to work, on the far side of
      town from his work. The note says that everything was fine. He has taken the spoon.
      """
    :tenants => """
      Martin renews the lease, month to month. You hold doors for each other. Sometimes at night you
      hear him in the kitchen, rehearsing something about a colander.
      """
    :friends => """
      Martin signs for another year. Handing back your pen, he says, "It annoyed me that you chewed
      this." It happened only that morning. You're both a little shaken.
      """
    :family => """
      The lease is on the table, already signed. Next to it is a long, thin parcel from Portugal.
      It's a second spoon. He has bent the neck himself. "It isn't about the spoon," he says. You
      tell him that you know.
      """
  }
}

fn wish_row(deal: Deal, subject: Subject) -> Text {
  before = wishes.wording(subject, deal.wanted(subject, is_after_news: false))
  after = wishes.wording(subject, deal.wanted(subject, is_after_news: true))
  if before == after { "* {before}" } else { "* {before}, but after the call, {after}" }
}

fn signed_name(incident: Incident) -> Text {
  sign = if incident.feeling == :kindness { "+" } else { "-" }
  "{sign}{incident.thing.name}"
}

// Draws the ledge from its back to its edge.
fn picture(waiting: [Incident]) -> Paragraph {
  var rows = List<Text>()
  for position in 0..=edge {
    coins = waiting.filter(incident => incident.status == :waiting(position))
    rows.push("|" + coins.map(coin => " ({signed_name(coin)})").join(""))
  }

  rows.push("'========== the edge ==========")
  :rows(rows)
}

fn listing(heading: Str, incidents: [Incident]) -> Paragraph {
  names = if incidents.is_empty() { "nothing" } else { incidents.map(signed_name).join(" ") }
  :prose("{heading} ({incidents.size}): {names}")
}

data Tally { waiting: List<Incident>, spoken: List<Incident>, resolved: List<Incident> }

fn tally(ledge: Ledge) -> Tally {
  claim result.waiting.size + result.spoken.size + result.resolved.size == ledge.incidents.size
  claim every incident in ledge.incidents {
    result.waiting.has(incident) or result.spoken.has(incident) or result.resolved.has(incident)
  }

  claim every incident in result.waiting { incident.status is :waiting(_) }
  claim every incident in result.spoken { incident.status is :spoken(_) }
  claim every incident in result.resolved { incident.status is :resolved(_) }

  Tally {
    waiting: ledge.incidents.filter(incident => incident.status is :waiting(_)),
    spoken: ledge.incidents.filter(incident => incident.status is :spoken(_)),
    resolved: ledge.incidents.filter(incident => incident.status is :resolved(_)),
  }
}

fn guessing(guesses: Guesses) -> Paragraph {
  if not guesses.is_right {
    return :prose("You never guessed it, which earned no warmth.")
  }

  attempt = if guesses.denied.is_empty() { "first" } else { "second" }
  :prose("Your {attempt} guess was right, which earned {guesses.warmth()} warmth.")
}

pub fn narrate(ledge: Ledge, deal: Deal, guesses: Guesses) -> List<Paragraph> {
  warmth = ledge.warmth() + guesses.warmth()
  ending = earned_by(warmth)
  sorted = tally(ledge)
  [
    :prose("--- The first of March ---"),
    :prose(story(ending)),
    :prose("The phone call was about {deal.news.name}. As Martin tells it:"),
    news.told(deal),
    guessing(guesses),
    :prose("All he ever wanted was for you to:"),
    :rows(Subject.all.map(subject => wish_row(deal, subject))),
    :prose("Here is the ledge, with + for a kindness and - for a slight."),
    :prose("Still waiting ({sorted.waiting.size}):"),
    picture(sorted.waiting),
    listing("Spoken, but never understood", sorted.spoken),
    listing("Resolved", sorted.resolved),
    :prose(
      "Warmth: {warmth}. You end as {ending.name} (ending {Int(ending) + 1} of {Ending.all.size})."
    ),
  ]
}

expect [-1, 0, 14, 15, 34, 35].map(earned_by)
  == [:strangers, :tenants, :tenants, :friends, :friends, :family]
