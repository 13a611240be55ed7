// All that's left to chance: the order of the days, and what this Martin privately wants.
import random
import ./ledge { Feeling, Ledge }
import ./scenes/scene { Manner }
import ./things { Subject, Thing }

pub const day_count = 28
const opening_days = 6

pub data Day { thing: Thing, menu: [Manner; 2] }

pub data Deal { days: List<Day>, familiar_subjects: List<Subject> }

// There are 28 days, and no scene is played twice.
pub spec fn Deal.is_full_month(self) -> Bool {
  @days.size == 28 and every i in 0..@days.size {
    every j in 0..i { @days[i].thing != @days[j].thing }
  }
}

pub fn Deal.new(seed: Int) -> Deal {
  claim result.is_full_month()

  var rng = random.new(seed)

  // Shuffle until the first speech comes early, and lives up to the title.
  var order = rng.sample(Thing.all, day_count)
  while first_outburst(order[..opening_days]) != :spoon {
    invariant order.size == day_count
    invariant every i in 0..order.size {
      every j in 0..i { order[i] != order[j] }
    }

    order = rng.sample(Thing.all, day_count)
  }

  var days = List<Day>()
  for at, thing in order {
    invariant days.size == at and every i in 0..at { days[i].thing == order[i] }

    var menu: [Manner; 2] = [:familiar, :polite]
    rng.shuffle(edit menu)
    days.push(Day { thing, menu })
  }

  // With two or three of the five, it never pays to act the same way about everything.
  familiar_count = rng.between(2, 3)
  Deal { days, familiar_subjects: rng.sample(Subject.all, familiar_count) }
}

// Slights and kindnesses push alike, so this doesn't depend on what the player will choose.
fn first_outburst(order: [Thing]) -> Thing? {
  var ledge = Ledge.new()
  for thing in order {
    if not ledge.add(thing, :slight).is_empty() { return thing }
  }

  none
}

pub fn Deal.wanted(self, subject: Subject) -> Manner {
  if @familiar_subjects.has(subject) { :familiar } else { :polite }
}

pub fn Deal.feeling_about(self, thing: Thing, manner: Manner) -> Feeling {
  claim (result == :kindness) == ((manner == :familiar) == @familiar_subjects.has(thing.subject))

  if manner == @wanted(thing.subject) { :kindness } else { :slight }
}

// Returns what the player must have chosen, for Martin to feel that way.
pub fn Deal.manner_behind(self, thing: Thing, feeling: Feeling) -> Manner {
  claim @feeling_about(thing, result) == feeling

  if @feeling_about(thing, :familiar) == feeling { :familiar } else { :polite }
}
