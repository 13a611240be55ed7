// All that's left to chance: the order of the days, and what this Martin privately wants.
import random
import ./calendar { day_count, days_before_news, is_after_news }
import ./ledge { Feeling, Ledge }
import ./scenes/scene { Manner }
import ./things { Subject, Thing }

const opening_days = 6

pub data Day { thing: Thing, menu: [Manner; 2] }

// The familiar subjects are his first wishes. The news turns one subject's wish around.
pub data Deal { days: List<Day>, familiar_subjects: List<Subject>, news: Subject }

// There are 28 days, and no scene is played twice.
pub spec fn Deal.is_full_month(self) -> Bool {
  @days.size == 28 and every i in 0..@days.size {
    every j in 0..i { @days[i].thing != @days[j].thing }
  }
}

pub fn Deal.new(seed: Int) -> Deal {
  claim result.is_full_month()
  claim result.days[14..].count(day => day.thing.subject == result.news) >= 3

  var rng = random.new(seed)

  // Shuffle until the first speech comes early, and lives up to the title.
  var order = rng.sample(Thing.all, day_count)
  while first_outburst(order[..opening_days]) != :spoon {
    invariant every i in 0..order.size {
      every j in 0..i { order[i] != order[j] }
    }

    order = rng.sample(Thing.all, day_count)
  }

  var days = List<Day>()
  for at, thing in order {
    invariant days.size == at and every i in 0..at { days[i].thing == order[i] }

    var menu: [Manner; 2] = [:familiar, :polite]
    rng.shuffle(edit menu)
    days.push(Day { thing, menu })
  }

  // With two or three of the five, it never pays to act the same way about everything.
  familiar_count = rng.between(2, 3)
  familiar_subjects = rng.sample(Subject.all, familiar_count)

  // This is drawn last, so that a seed deals the month that it did before there was any news.
  news = pick_news(edit rng, days[days_before_news..])
  Deal { days, familiar_subjects, news }
}

fn pick_news(edit rng: random.Rng, late: [Day]) -> Subject {
  require late.size == 14
  claim late.count(day => day.thing.subject == result) >= 3
  claim never panics

  candidates = Subject.all.filter(subject => late.count(day => day.thing.subject == subject) >= 3)
  proof subjects_add_up(late)
  prove any subject: Subject { candidates.has(subject) }
  rng.choice(candidates) else panic("five subjects can't share 14 days with two each")
}

proof fn subjects_add_up(days: [Day]) {
  claim days.size
    == days.count(day => day.thing.subject == :belongings)
      + days.count(day => day.thing.subject == :money)
      + days.count(day => day.thing.subject == :ambitions)
      + days.count(day => day.thing.subject == :company)
      + days.count(day => day.thing.subject == :chores)
}

// Slights and kindnesses push alike, so this doesn't depend on what the player will choose.
fn first_outburst(order: [Thing]) -> Thing? {
  var ledge = Ledge.new()
  for thing in order {
    if not ledge.add(thing, :slight).is_empty() { return thing }
  }

  none
}

pub fn Deal.wanted(self, subject: Subject, is_after_news: Bool) -> Manner {
  has_turned = is_after_news and subject == @news
  if @familiar_subjects.has(subject) != has_turned { :familiar } else { :polite }
}

// This goes by the thing's own day and never by today, so a deed keeps the meaning that it had.
// The game only passes things in the month, as `never panics` on `Game.respond` proves.
pub fn Deal.feeling_about(self, thing: Thing, manner: Manner) -> Feeling {
  spec suits_first_wish = (manner == :familiar) == @familiar_subjects.has(thing.subject)
  claim if @is_full_month() {
    every at, day in @days {
      if day.thing == thing {
        (result == :kindness) == (suits_first_wish != (at + 1 >= 15 and thing.subject == @news))
      }
    }
  }

  its_day = @days.find_where(day => day.thing == thing) else panic("the thing is in the month")
  if manner == @wanted(thing.subject, is_after_news(its_day)) { :kindness } else { :slight }
}

// Returns what the player must have chosen, for Martin to feel that way.
pub fn Deal.manner_behind(self, thing: Thing, feeling: Feeling) -> Manner {
  claim every manner: Manner {
    (@feeling_about(thing, manner) == feeling) == (manner == result)
  }

  if @feeling_about(thing, :familiar) == feeling { :familiar } else { :polite }
}
