// What the game says about itself: the introduction, and the list of commands.
import ./calendar { day_count }
import ./news
import ./page { Paragraph }

const introduction = """
  It's February, and the lease is up in {day_count} days. Your roommate, Martin, says that
  everything is fine. In fact he has firm private wishes about his belongings, money, his ambitions,
  company and chores, and he remembers all that you do. When it finally comes out, listen for what
  it's really about, and ask him about that.
  """

pub const commands = Paragraph.rows([
  "1 or 2           make the day's choice",
  "ask fern         ask about an earlier incident, by its name",
  "sorry fern, rug  apologize for the incidents that you name",
  "guess money      from day 15, guess which subject his news is about",
  "yes or no        answer Martin, who checks if you word those loosely",
  "diary            list what you did, or reread a day: diary fern",
  "diary money      list just the days about one subject:",
  "                 {news.subjects}",
  "think            go over what he said that's still unexplained",
  "wishes           list what he wants, as far as you last knew",
  "sleep            end the day (an empty line will do)",
  "help, quit",
])

pub const opening: List<Paragraph> = [
  :prose("IT ISN'T ABOUT THE SPOON"),
  :prose(introduction),
  commands,
]

pub const for_unknown_line: List<Paragraph> = [
  :prose("That isn't something you can do here. You can type:"),
  commands,
]
