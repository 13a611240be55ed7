// What the player has found out that Martin wants.
import ./deal { Deal, news_day }
import ./guesses { Guesses }
import ./ledge { Ledge }
import ./news
import ./page { Paragraph }
import ./scenes/scene { Manner }
import ./things { Subject }

// This goes by the latest deed that's resolved and never by today, since a wish that turned by
// itself would give the news away.
fn learned(subject: Subject, ledge: Ledge, deal: Deal, guesses: Guesses) -> Manner? {
  if guesses.is_right and subject == deal.news { return deal.wanted(subject, is_after_news: true) }

  at = try ledge.incidents.find_last_where(
    past => past.thing.subject == subject and past.status is :resolved(_)
  )
  deal.wanted(subject, is_after_news: at + 1 >= news_day)
}

fn row(subject: Subject, wanted: Manner?) -> Text {
  wish = if wanted is some(manner) { news.wish(subject, manner) } else { "(no idea yet)" }
  "{subject.name.pad_end(11)} {wish}"
}

pub fn listing(ledge: Ledge, deal: Deal, guesses: Guesses) -> Paragraph {
  :rows(Subject.all.map(subject => row(subject, learned(subject, ledge, deal, guesses))))
}
