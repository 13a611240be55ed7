// What the player has found out that Martin wants.
import ./calendar { is_after_news }
import ./deal { Deal }
import ./guesses { Guesses }
import ./ledge { Ledge }
import ./news
import ./page { Paragraph }
import ./scenes/scene { Manner }
import ./things { Subject }

// One of your deeds on that subject, from that day or a later one, is resolved.
spec fn has_resolved(ledge: Ledge, subject: Subject, from_day: Int) -> Bool {
  any at, past in ledge.incidents {
    at + 1 >= from_day and past.thing.subject == subject and past.status is :resolved(_)
  }
}

// This goes by the latest deed that's resolved and never by today, since a wish that turned by
// itself would give the news away.
fn learned(subject: Subject, ledge: Ledge, deal: Deal, guesses: Guesses) -> Manner? {
  spec is_guessed = guesses.is_right and subject == deal.news
  claim (result is not none) == (is_guessed or has_resolved(ledge, subject, from_day: 1))

  // It's his first wish, until he has told you the new one or you've seen it in how he took a deed.
  spec knows_turn =
    is_guessed or (subject == deal.news and has_resolved(ledge, subject, from_day: 15))
  claim if result is some(manner) {
    (manner == :familiar) == (deal.familiar_subjects.has(subject) != knows_turn)
  }

  if guesses.is_right and subject == deal.news { return deal.wanted(subject, is_after_news: true) }

  day = try ledge.incidents.find_last_where(
    past => past.thing.subject == subject and past.status is :resolved(_)
  )
  deal.wanted(subject, is_after_news(day))
}

// Without a right guess or a resolved deed from day 15 on, a row is the same whatever the news is.
pub proof fn keeps_news_secret(subject: Subject, ledge: Ledge, deal: Deal, guesses: Guesses) {
  require not guesses.is_right and not has_resolved(ledge, subject, from_day: 15)

  claim every other: Subject {
    learned(subject, ledge, Deal { ..deal, news: other }, guesses)
      == learned(subject, ledge, deal, guesses)
  }
}

// Doing what a row says is a kindness, unless it's about news that you haven't guessed.
pub proof fn is_safe_to_follow(ledge: Ledge, deal: Deal, guesses: Guesses) {
  spec days_done = ledge.incidents.size

  require deal.is_full_month() and days_done < 28
  require days_done >= 14 or not guesses.is_right

  spec next = deal.days[days_done].thing
  claim if learned(next.subject, ledge, deal, guesses) is some(manner) {
    deal.feeling_about(next, manner) == :kindness
      or (days_done >= 14 and next.subject == deal.news and not guesses.is_right)
  }
}

fn row(subject: Subject, wanted: Manner?) -> Text {
  wish = if wanted is some(manner) { wording(subject, manner) } else { "(no idea yet)" }
  "{subject.name.pad_end(11)} {wish}"
}

pub fn listing(ledge: Ledge, deal: Deal, guesses: Guesses) -> Paragraph {
  claim result is :rows(rows) and rows.size == 5 and every subject: Subject {
    rows[Int(subject)] == row(subject, learned(subject, ledge, deal, guesses))
  }

  :rows(Subject.all.map(subject => row(subject, learned(subject, ledge, deal, guesses))))
}

pub table wording(subject: Subject, manner: Manner) -> Str {
  :belongings | :familiar => "treat his things as yours"
  :belongings | :polite   => "leave his things alone"
  :money      | :familiar => "stop counting"
  :money      | :polite   => "settle up to the cent"
  :ambitions  | :familiar => "tell him the truth"
  :ambitions  | :polite   => "cheer him on"
  :company    | :familiar => "come in without being asked"
  :company    | :polite   => "let him be alone sometimes"
  :chores     | :familiar => "pitch in"
  :chores     | :polite   => "trust him with his own jobs"
}
