# It Isn't About the Spoon

A game for the terminal. You share an apartment with Martin, who says that everything is fine. Each
of your 28 daily choices drops a slight or a kindness onto a hidden ledge, and pushes older ones
toward the edge. When several fall, he makes a speech about whatever happened last:

    (tenderly) "You're halfway across a river with a spoon, someone's begging
    Jolene, and the numbers just keep going up."

It isn't about the spoon. Work out what it is about, and what he wants from you, before the lease is
up. His wishes are dealt afresh for each game.

## Playing

    stet build
    tmp/main             # a random month
    tmp/main --seed 6    # the same month every time

| Type | To |
|-|-|
| `1` or `2` | make the day's choice |
| `ask about the taxi` | clear a slight that he hinted at, or set off his thanks for a kindness |
| `sorry for the lasagna and the bicycle` | clear just those slights, even if he hasn't brought them up |
| `yes`, `no` | answer him, when he checks what he heard |
| `diary`, `diary taxi` | list what you did, or reread one day |
| `think` | go over the hints that are still unexplained |
| an empty line, or `sleep` | end the day |
| `help`, `quit` | list the commands, or leave. Nothing is saved |

You can talk once the day's choice is made. He goes to bed if you ask about something that hasn't
fallen, or apologize for something that he liked. That apology also spoils the kindness.

A plain line counts at once. Case, extra spaces and one closing `.` or `!` don't matter.
- A plain apology is `sorry`, `I'm sorry`, `I am sorry`, `apologize` or `I apologize`, and then one
  or more names. Each may be led by `for` or `about`, and then by `the` or `your`. Between them
  comes a comma, `and`, or both: `I'm sorry for the taxi, the rug, and about your fern`.
- A plain question is `ask`, then any of `Martin`, `about` and `the` in that order, and one name. It
  may close with `?` instead.

Other wording can be misheard, so he checks it first: "You're apologizing for the taxi?" It counts
if your next line is just `yes` or `y`. `no`, `n` or an empty line drops it at no cost, and the
evening goes on. Any other line drops it too, and is then handled as usual.

## What's proved

- Every incident is waiting, spoken or resolved. None is forgotten, remembered twice or falls twice,
  and what's resolved stays resolved.
- A month has 28 different scenes. Each day's choice leaves one incident, which is a kindness just
  if it's what Martin wants, and his wishes never change.
- A choice pushes its own subject two steps and its neighbors one, and resolves nothing. All that it
  pushes to the edge falls if that makes three or more, and otherwise nothing does.
- The reply to any command has the hint for each incident that fell, and `think` collects the hint
  for each that's still unexplained. The hints' wording and their printing are only tested.
- Talking changes an incident or sends him to bed only after a line that's read as plain, or a "yes"
  to the names that he has just said back. That "yes" follows the same rules as a plain line with
  those names, and works once. Which lines are read as plain, "yes" or "no" is only tested.
- He checks a loose line just if it reaches something unresolved that he'll discuss, and says back
  the names that have happened, in the diary's order. Neither depends on how he feels or what has
  fallen. The check and turning it down change nothing else. Its wording is only tested.
- An apology changes no incident that it doesn't name. If he's listening, a plain or confirmed one
  clears, catches or takes back each unresolved one that it does.
- A typed apology only names things that come after a "sorry" in the same sentence, and before any
  "but". A sentence with a question mark names nothing, unless it also has an "ask" or a "talk".
  The rest of reading a line is only tested: splitting it into words, telling an apology from a
  question, taking a list in full, and leaving out a refusal, a demand or a passing mention. It can
  still mishear loose wording, which is why he checks.
- If he's listening, a plain or confirmed question about one thing that fell clears it or gets you
  thanked. Only thanks reach other incidents: just the waiting kindnesses on related subjects, which
  the flood's list has once each. No question lowers your score. Putting his answers into words is
  only tested.
- He listens from the day's choice until you sleep, quit or make a misstep, about anything but the
  trifle of that evening's outburst.
- No other command changes the ledge, and `diary`, `think` and `help` change nothing, apart from
  dropping his check.
- Warmth adds up each incident once, at the values in NOTES.md. The ending sorts each incident into
  the one list for its status. Printing those is only tested.
- Nothing that you type crashes the game, short of running out of memory or a fault in the runtime's
  input and output.

Also only tested: the rest of the deal (that it finishes, the early outburst about the spoon, the
two or three familiar subjects, and that each menu has both choices), that the menu and the diary
show the deed that you picked, that his reply hides how he took it, the signs of a slight on the
edge, and the endings with their wishes and balance.
