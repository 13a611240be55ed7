// What the player has seen and heard, to look back on. It gives away nothing else.
import ./calendar { day_number, is_after_news }
import ./deal { Deal }
import ./ledge { Incident, Ledge, Outcome }
import ./page { Paragraph }
import ./scenes/catalog { scene_of }
import ./speech
import ./things { Subject, Thing }

table label(outcome: Outcome) -> Str {
  :cleared    => "cleared"
  :caught     => "caught in time"
  :thanked    => "thanked"
  :taken_back => "taken back"
}

fn deed(deal: Deal, incident: Incident) -> Text {
  scene = scene_of(incident.thing)
  scene.choice(deal.manner_behind(incident.thing, incident.feeling)).deed
}

// The entries for the names that have happened, or else the subjects' lists, or else every day.
pub fn look_up(
  named: [Thing],
  subjects: [Subject],
  ledge: Ledge,
  deal: Deal,
  has_news_come: Bool,
) -> List<Paragraph> {
  var entries = List<Paragraph>()
  for day, incident in ledge.incidents {
    if named.has(incident.thing) { entries.push(entry(deal, incident, day)) }
  }

  if not entries.is_empty() { return entries }
  if subjects.is_empty() { return [index(ledge, deal)] }
  subjects.flat_map(subject => about(subject, ledge, deal, has_news_come))
}

// One line for each day: what you did, or else how it ended.
fn index(ledge: Ledge, deal: Deal) -> Paragraph {
  if ledge.incidents.is_empty() {
    return :prose("Nothing has happened yet. Everything is fine.")
  }

  var rows = List<Text>()
  for day, incident in ledge.incidents {
    note = if incident.status is :resolved(outcome) {
      "({label(outcome)})"
    } else {
      deed(deal, incident)
    }

    number = "{day_number(day)}"
    rows.push("{number.pad_start(2)}  {incident.thing.name.pad_end(12)} {note}")
  }

  :rows(rows)
}

// One subject's days, to compare before and after the news.
fn about(subject: Subject, ledge: Ledge, deal: Deal, has_news_come: Bool) -> List<Paragraph> {
  var before = List<Text>(), after = List<Text>()
  for day, incident in ledge.incidents {
    if incident.thing.subject != subject { continue }
    edit rows = if is_after_news(day) { after } else { before }
    rows.push(full_row(deal, incident, day))
  }

  if before.is_empty() and after.is_empty() {
    return [:prose("There's nothing yet about {subject.name}.")]
  }

  if has_news_come { before.push("--- the phone call ---") }
  [:prose("About {subject.name}:"), :rows(before + after)]
}

// The names' column is narrower than the index's, so that the longest row still fits a terminal.
fn full_row(deal: Deal, incident: Incident, day: Int) -> Text {
  number = "{day_number(day)}"
  row = "{number.pad_start(2)}  {incident.thing.name.pad_end(9)} {deed(deal, incident)}"
  if incident.status is :resolved(outcome) { "{row} ({label(outcome)})" } else { row }
}

fn entry(deal: Deal, incident: Incident, day: Int) -> Paragraph {
  :prose("Day {day_number(day)}. {scene_of(incident.thing).setup} {deed(deal, incident)}")
}

// The lines from his speeches that you haven't got to the bottom of.
pub fn loose_ends(ledge: Ledge) -> List<Paragraph> {
  claim every incident in ledge.incidents {
    if incident.status is :spoken(trifle) { result.has(speech.hint(incident, trifle)) }
  }

  claim result.size == 1 + ledge.incidents.count(incident => incident.status is :spoken(_))

  var said: List<Paragraph> = [:prose("You keep coming back to what he said:")]
  for incident in ledge.incidents {
    if incident.status is :spoken(trifle) { said.push(speech.hint(incident, trifle)) }
  }

  if said.size > 1 { said } else { [:prose("Nothing he has said is nagging at you.")] }
}
