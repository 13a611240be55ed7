// The phone call that turns one of Martin's wishes around.
import ./deal { Deal }
import ./page { Paragraph }
import ./scenes/scene { Manner }
import ./things { Subject }

pub const subjects = "belongings, money, ambitions, company or chores"

// It's a constant, so it can't give the subject away.
pub const notice: List<Paragraph> = [
  :prose("""
    Last night Martin took a phone call, in the bathroom, with the tap running. He says that it was
    nothing. But one of his wishes has turned around, and until you guess which, he's too
    preoccupied for floods of gratitude.
    """),
  :prose("""
    It's about {subjects}. You have two guesses: on any evening, type "guess" and one subject. If
    you're right, he'll tell you the news, which is worth 4 warmth on your first guess or 2 on your
    second. If you're wrong, he'll go to bed.
    """),
]

fn story(subject: Subject, now_wanted: Manner) -> Text {
  match (subject, now_wanted) {
    (:belongings, :familiar) => """
      That was my aunt. She's moving, and she has found forty boxes of things that she was saving
      for best. Not a scratch on any of it. I've been guarding my stuff in just the same way, and I
      don't want to be forty boxes. Use my things. Wear them out.
      """
    (:belongings, :polite) => """
      That was my mother. She has made my old room into a gym, and let my brothers take what they
      liked. So what's in this apartment is all I've got. I used to love it when my things wandered
      off, but now I need them to stay where I put them.
      """
    (:money, :familiar) => """
      That was a lawyer. My great-uncle has died, and left me his account books. Sixty years, and he
      never owed anyone a cent. Four people came to the funeral. I always thought that being square
      was the point, but I want to owe somebody. Let's lose track.
      """
    (:money, :polite) => """
      That was my oldest friend, Dennis. For eleven years we never kept count, and it turns out that
      he did. He read me the total. I thought that not counting was what kept people together. I
      couldn't go through that with you, so let's settle everything as we go.
      """
    (:ambitions, :familiar) => """
      That was the arts center. They've given me a whole evening in April, to do everything I do,
      and a critic is coming. Applause was lovely while nothing was at stake. But if I'm bad, I need
      to hear it from you before I read it in the paper.
      """
    (:ambitions, :polite) => """
      That was the arts council. They've turned me down, and a man read me the reasons. There were
      thirty-one. I used to think that I couldn't get enough honest criticism, and now I have. I
      just need one person to clap.
      """
    (:company, :familiar) => """
      That was Priya, who has eaten her lunch near me in silence for nine years. She's moving to
      Auckland. I thought that I loved being alone, but it seems I only loved it next to somebody.
      If my door is shut, please open it.
      """
    (:company, :polite) => """
      That was work. They've moved me from the archive to the front desk. I greet people for nine
      hours a day, with my face. I used to come home starving for company, and now there's none of
      me left. If my door is shut, I mean it.
      """
    (:chores, :familiar) => """
      That was the doctor. It's my back. I'm not to lift, scrub or reach for six weeks. I've always
      been proud of doing my own jobs, and I never learned how to ask. So if you see one that needs
      doing, please just do it.
      """
    (:chores, :polite) => """
      That was my father. He let slip that he redid every job I ever did for him, after I'd gone to
      bed. Every lawn. I used to love being helped, but now I have to find out whether I can do
      anything. Leave my jobs to me, however it looks.
      """
  }
}

// The news, in his own words.
pub fn told(deal: Deal) -> Paragraph {
  :prose("\"{story(deal.news, deal.wanted(deal.news, is_after_news: true))}\"")
}
