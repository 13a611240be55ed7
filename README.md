# It Isn't About the Spoon

A game for the terminal. You share an apartment with Martin, who says that everything is fine. Each
of your 28 daily choices drops a slight or a kindness onto a hidden ledge, and pushes older ones
toward the edge. When several fall, he makes a speech about whatever happened last:

    (tenderly) "You're halfway across a river with a spoon, someone's begging
    Jolene, and the numbers just keep going up."

It isn't about the spoon. Work out what it is about, and what he wants from you, before the lease is
up. His wishes are dealt afresh for each game, and halfway through the month one of them changes.

## Playing

    stet build
    tmp/main             # a random month
    tmp/main --seed 6    # the same month every time

| Type | To |
|-|-|
| `1` or `2` | make the day's choice |
| `ask about the taxi` | clear a slight that he hinted at, or set off his thanks for a kindness |
| `sorry for the lasagna and the bicycle` | clear just those slights, even if he hasn't brought them up |
| `guess money` | from day 15, guess which subject his news is about |
| `yes`, `no` | answer him, when he checks what he heard |
| `diary`, `diary taxi` | list what you did, or reread one day |
| `diary money`, `diary company chores` | list a subject's days, with each deed and any outcome |
| `think` | go over the hints that are still unexplained |
| `wishes` | list what he wants on each subject, as far as you last knew |
| an empty line, or `sleep` | end the day |
| `help`, `quit` | list the commands, or leave. Nothing is saved |

You can talk once the day's choice is made. He goes to bed if you ask about something that hasn't
fallen, or apologize for something that he liked. That apology also spoils the kindness.

Just before day 15 he takes a phone call, and from then on he wants the opposite on one subject:
belongings, money, ambitions, company or chores. What you did earlier keeps its meaning, so compare
how he takes things before and after. A subject's list in the diary marks the call. Until you guess
right, he only thanks you for the kindness that you ask about.

You have two guesses, on any evening from day 15 while he's up. A right one gets you the news, and
4 warmth if it's your first or 2 if it's your second. A wrong one only sends him to bed. The ending
tells the news either way.

`wishes` is free, at any time of day. A subject says "(no idea yet)" until one of its incidents is
cleared, caught in time, thanked or taken back, or you rightly guess it. The list doesn't give the
news away, so a wish from before the phone call may be out of date. It shows the new one once you
guess right, or resolve something that you did on that subject from day 15 on.

A plain line counts at once. Case, extra spaces and one closing `.` or `!` don't matter.
- A plain apology is `sorry`, `I'm sorry`, `I am sorry`, `apologize` or `I apologize`, and then one
  or more names. Each may be led by `for` or `about`, and then by `the` or `your`. Between them
  comes a comma, `and`, or both: `I'm sorry for the taxi, the rug, and about your fern`.
- A plain question is `ask`, then any of `Martin`, `about` and `the` in that order, and one name. It
  may close with `?` instead.
- A plain guess is `guess` and one subject. It may close with `?` too.

Other wording can be misheard, so he checks it first: "You're apologizing for the taxi?" It counts
if your next line is just `yes` or `y`. `no`, `n` or an empty line drops it at no cost, and the
evening goes on. Any other line drops it too, and is then handled as usual.

## What's proved

- Every incident is waiting, spoken or resolved. None is forgotten, remembered twice or falls twice,
  and what's resolved stays resolved.
- A month has 28 different scenes. Each day's choice leaves one incident, which is a kindness just
  if it's what Martin wants on that day. From day 15 he wants the opposite on one subject, which has
  at least three scenes left, and no other wish changes.
- An incident's feeling never changes, and the choice that's looked up from it is the one that you
  made. Showing that as the diary's deed, or in what he admits, is only tested.
- A choice pushes its own subject two steps and its neighbors one, and resolves nothing. All that it
  pushes to the edge falls if that makes three or more, and otherwise nothing does.
- The reply to any command has the hint for each incident that fell, and `think` collects the hint
  for each that's still unexplained. The hints' wording and their printing are only tested.
- Talking changes an incident or sends him to bed only after a line that's read as plain, or a "yes"
  to the names or the subject that he has just said back. That "yes" follows the same rules as the
  plain line, and works once. Which lines are read as plain, "yes" or "no" is only tested.
- He checks a loose line just if it reaches something unresolved that he'll discuss, or is a guess
  that would count. He says back the subject, or the names that have happened, in the diary's order.
  Neither depends on how he feels, what has fallen or what the news is. The check and turning it
  down change nothing else. Its wording is only tested.
- A guess counts just if he's up on an evening from day 15, you have one left, and it names one
  subject that he hasn't denied. Any other changes nothing, apart from dropping his check. A right
  one gets the news and leaves him up, and a wrong one sends him to bed. No guess changes an
  incident or costs warmth, and it earns 4 or 2, once. Reading a guess from a line, and the wording
  of his answers and of the news, are only tested.
- An apology changes no incident that it doesn't name. If he's listening, a plain or confirmed one
  clears, catches or takes back each unresolved one that it does.
- A typed apology only names things that come after a "sorry" in the same sentence, and before any
  "but". A sentence with a question mark names nothing, unless it also has an "ask" or a "talk".
  The rest of reading a line is only tested: splitting it into words, telling an apology from a
  question, taking a list in full, and leaving out a refusal, a demand or a passing mention. It can
  still mishear loose wording, which is why he checks.
- If he's listening, a plain or confirmed question about one thing that fell clears it or gets you
  thanked. Only thanks reach other incidents: just the waiting kindnesses on related subjects, which
  the flood's list has once each. From day 15 until a right guess, they reach none. No question
  lowers your score. Putting his answers into words is only tested.
- He listens from the day's choice until you sleep, quit or make a misstep, about anything but the
  trifle of that evening's outburst.
- No other command changes the ledge, and `diary`, `think`, `wishes` and `help` change nothing,
  apart from dropping his check.
- `wishes` has a row for each subject, and finds a wish for it just if one of its incidents is
  resolved or you've rightly guessed it. That's his first wish, whatever the news is, until a right
  guess or a resolved deed from day 15 on shows that it has turned. Doing as it says is a kindness,
  except on the subject of news that has come and that you haven't guessed. Reading the command, and
  putting each row into words, are only tested.
- Warmth adds up each incident once, at the values in NOTES.md. The ending sorts each incident into
  the one list for its status. Adding your guess's warmth, and printing it all, are only tested.
- Nothing that you type crashes the game, short of running out of memory or a fault in the runtime's
  input and output.

Also only tested: the rest of the deal (that it finishes, the early outburst about the spoon, the
two or three familiar subjects, and that each menu has both choices), that the menu and the diary
show the deed that you picked, the diary's subjects, that his reply hides how he took it, that
nothing else he or the game says gives the news away, the notice and the prompts, the signs of a
slight on the edge, and the endings with their news, wishes and balance.
