// What Martin says after the day's choice: that everything is fine, or else a speech.
import ./ledge { Incident, Ledge, edge }
import ./page { Paragraph }
import ./scenes/catalog { scene_of }
import ./things { Subject, Thing }

// Goes through the wordings in order, so that none repeats until all have been used.
pub fn in_turn(wordings: [Text], turn: Int) -> Text { wordings[turn % wordings.size] }

const sore_tones: List<Text> = ["bitterly", "coldly", "jaw tight", "voice rising", "glaring"]
const warm_tones: List<Text> = ["softly", "welling up", "almost smiling", "tenderly"]

// Puts the trifle's name in place of THING, with "an" before it if that's needed.
pub fn naming(template: Str, trifle: Str) -> Text {
  ending = if trifle[0] is 'a' | 'e' | 'i' | 'o' | 'u' { "n" } else { "" }
  template
    .replace("\n", " ")
    .replace("A THING", "A{ending} THING")
    .replace(" a THING", " a{ending} THING")
    .replace("THING", trifle)
}

// Says of the trifle what is really true of the incident. The tone gives away how he felt.
pub fn hint(incident: Incident, trifle: Thing) -> Paragraph {
  tone = match incident.feeling {
    :slight => in_turn(sore_tones, Int(incident.thing))
    :kindness => in_turn(warm_tones, Int(incident.thing))
  }

  words = naming(scene_of(incident.thing).hint, trifle.name)
  :prose("({tone}) \"{words}\"")
}

type Mood = sore | mixed | warm

fn mood_of(fallen: [Incident]) -> Mood {
  slights = fallen.count(incident => incident.feeling == :slight)
  if slights == 0 { :warm } else if slights == fallen.size { :sore } else { :mixed }
}

fn openings(mood: Mood, trifle: Str) -> List<Text> {
  match mood {
    :sore => [
      "That evening, Martin mutes the television. \"Can I say one thing about the {trifle}?\"",
      "Martin leaves the room, and comes straight back in. \"No. We're discussing the {trifle}.\"",
      "At dinner, Martin takes out an index card. It's headed THE {trifle.upper_ascii()}.",
    ]
    :mixed => [
      "\"It's fine,\" says Martin. \"It's just that the {trifle}...\" Something gives way.",
      "Martin has been drying one plate for ten minutes. \"Funny thing about the {trifle}.\"",
      "Martin appears in your doorway, mid-toothbrush. \"And ANOTHER thing about the {trifle}.\"",
    ]
    :warm => [
      "Martin's chin has begun to wobble. \"Ignore me. It's only the {trifle}.\"",
      "At dinner, Martin stands and taps his glass. \"A few words about the {trifle}.\"",
      "Martin takes you by both shoulders. \"I need you to understand about the {trifle}.\"",
    ]
  }
}

fn closings(mood: Mood, trifle: Str) -> List<Text> {
  match mood {
    :sore => [
      "\"That's all. It's only the {trifle}.\" He tries to slam a soft-close drawer.",
      "\"I think I've been very clear.\" He storms off as far as the couch.",
    ]
    :mixed => [
      "\"So that's how I feel about the {trifle}.\" He looks as confused as you are.",
      "\"Anyway. Thank you, and how dare you.\" He sits down on the recycling.",
    ]
    :warm => [
      "\"It's just a really good {trifle}.\" He blows his nose on a dish towel.",
      "\"I don't know where that came from.\" He opens the fridge and looks into it for a while.",
    ]
  }
}

pub fn outburst(trifle: Thing, fallen: [Incident], turn: Int) -> List<Paragraph> {
  claim every incident in fallen { result.has(hint(incident, trifle)) }
  claim result.size == fallen.size + 2

  mood = mood_of(fallen)
  var said: List<Paragraph> = [:prose(in_turn(openings(mood, trifle.name), turn))]
  for incident in fallen { said.push(hint(incident, trifle)) }
  said.push(:prose(in_turn(closings(mood, trifle.name), turn)))
  said
}

const denials: List<Text> = [
  "\"Everything's fine,\" Martin says later, though you hadn't asked.",
  "The next time you see Martin, he gives you a thumbs-up and holds it slightly too long.",
  "\"All good!\" says Martin, passing you in the hall.",
  "A note appears on the fridge. It says \"No worries\", and it's signed and dated.",
  "\"Hm? Oh, that,\" Martin says later. \"I'd forgotten all about it.\"",
  "Your phone says that Martin is typing, for six minutes. He sends \"ok!\"",
  "\"Fine,\" Martin reports later. \"Fine, fine, fine.\"",
  "Later, Martin opens his mouth, thinks, and tells you that it might snow.",
  "\"Why wouldn't it be fine?\" says Martin, when you say hello.",
]

fn tells(subject: Subject) -> List<Text> {
  match subject {
    :belongings => [
      "He keeps picking up his own possessions and putting them down again.",
      "He is gazing at a mug with his name on it.",
      "He has started an inventory of the cupboard.",
    ]
    :money => [
      "He is stacking the coins from the change jar into very straight towers.",
      "He is smoothing out old receipts with the side of his hand.",
      "He sighs at an advertisement for a bank.",
    ]
    :ambitions => [
      "He has left out a biography of someone who was misunderstood in his lifetime.",
      "He mentions that Van Gogh only sold one painting.",
      "He has dug out an old school certificate, for Effort.",
    ]
    :company => [
      "He spends some time adjusting exactly how far open his door is.",
      "He hovers at the edge of the living room, neither in nor out.",
      "He is reading an article called \"Are You an Introvert?\"",
    ]
    :chores => [
      "He is wiping a counter that's already clean.",
      "He has laminated the chore chart.",
      "He vacuums the same yard of hallway, right outside your room.",
    ]
  }
}

// The words never depend on how he took today's choice. But a slight that hangs on the edge shows
// in what he does.
pub fn denial(ledge: Ledge, turn: Int) -> Paragraph {
  var text = in_turn(denials, turn)
  hanging = ledge.incidents.first_where(
    incident => incident.feeling == :slight and incident.status == :waiting(edge)
  )
  if hanging is some(incident) { text.add(" {in_turn(tells(incident.thing.subject), turn)}") }
  :prose(text)
}
