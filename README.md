# It Isn't About the Spoon

A game for the terminal. You share an apartment with Martin, who says that everything is fine. Each
of your 28 daily choices drops a slight or a kindness onto a hidden ledge, and pushes older ones
toward the edge. When several fall, he makes a speech about whatever happened last:

    (tenderly) "You're halfway across a river with a spoon, someone's begging
    Jolene, and the numbers just keep going up."

It isn't about the spoon. Work out what it is about, and what he wants from you, before the lease is
up. His wishes are dealt afresh for each game, and halfway through the month one of them changes.

## Playing

    stet build
    tmp/main             # a random month
    tmp/main --seed 6    # the same month every time

| Type | To |
|-|-|
| `1` or `2` | make the day's choice |
| `ask about the taxi` | clear a slight that he hinted at, or set off his thanks for a kindness |
| `sorry for the lasagna and the bicycle` | clear just those slights, even if he hasn't brought them up |
| `guess money` | from day 15, guess which subject his news is about |
| `yes`, `no` | answer him, when he checks what he heard |
| `diary`, `diary taxi` | list what you did, or reread one day |
| `diary money`, `diary company chores` | list a subject's days, with each deed and any outcome |
| `think` | go over the hints that are still unexplained |
| `wishes` | list what he wants on each subject, as far as you last knew |
| an empty line, `sleep`, `bed`, `next`, `goodnight`, `go to sleep`, `go to bed` | end the day |
| `help` | list the commands |
| `quit`, `exit` | leave, with no confirming. Nothing is saved |

A line with a `?` anywhere in it never ends the day or the game. So `quit?` and `next?` just get the
list of commands, like any line that the game doesn't know.

You can talk once the day's choice is made. He goes to bed if you ask about something that hasn't
fallen, or apologize for something that he liked. That apology also spoils the kindness.

Just before day 15 he takes a phone call, and from then on he wants the opposite on one subject:
belongings, money, ambitions, company or chores. What you did earlier keeps its meaning, so compare
how he takes things before and after. A subject's list in the diary marks the call. Until you guess
right, he only thanks you for the kindness that you ask about.

You have two guesses, on any evening from day 15 while he's up. A right one gets you the news, and
4 warmth if it's your first or 2 if it's your second. A wrong one only sends him to bed. The ending
tells the news either way.

`wishes` is free, at any time of day. A subject says "(no idea yet)" until one of its incidents is
cleared, caught in time, thanked or taken back, or you rightly guess it. The list doesn't give the
news away, so a wish from before the phone call may be out of date. It shows the new one once you
guess right, or resolve something that you did on that subject from day 15 on.

A plain line counts at once. Case, extra spaces and one closing `.` or `!` don't matter.
- A plain apology is `sorry`, `I'm sorry`, `I am sorry`, `apologize` or `I apologize`, and then one
  or more names. Each may be led by `for` or `about`, and then by `the` or `your`. Between them
  comes a comma, `and`, or both: `I'm sorry for the taxi, the rug, and about your fern`.
- A plain question is `ask`, then any of `Martin`, `about` and `the` in that order, and one name. It
  may close with `?` instead.
- A plain guess is `guess` and one subject. It may close with `?` too.

Other wording can be misheard, so he checks it first: "You're apologizing for the taxi?" It counts
if your next line is just `yes` or `y`. `no`, `n` or an empty line drops it at no cost, and the
evening goes on. Any other line drops it too, and is then handled as usual.

## What's proved

These rules are proved for every month and every command. They start once the game has read your
line, and stop before it puts its answer into words. Those two jobs are only tested, except where a
rule says more.

The ledge:
- A month has 28 different scenes. Each day's choice leaves one incident: a kindness if it's what
  Martin wants on that day, and otherwise a slight. How he took it never changes, and nor does the
  record of what you chose.
- Every incident is waiting, spoken or resolved. None is forgotten, remembered twice or falls twice,
  and what's resolved stays resolved.
- A choice pushes waiting incidents on its own subject two steps, and those on the two related
  subjects one. If it pushes three or more to the edge, they all fall. Otherwise nothing does.
- An outburst has a hint of each incident that fell.
- Only a question or an apology resolves anything.
- Warmth adds up each incident once, at the values in NOTES.md.

Talking:
- He listens from the day's choice until you sleep, quit or send him to bed. On the evening of an
  outburst, he won't discuss the thing that set it off.
- Splitting a line into words finds each of the 30 names just if you typed it as a whole word,
  whatever stands beside it. Which of those he takes the line to be about is only tested.
- He goes to bed if you ask about something that's still waiting, take back a kindness or guess
  wrong, and for no other reason.
- Talking changes an incident or sends him to bed only after a line that's read as plain, or a "yes"
  to what he has just said back. That "yes" follows the plain line's rules, and works once.
- He checks a line that isn't plain if it would reach an unresolved incident, or count as a guess.
  Whether he checks, and what he says back, don't depend on how he feels, what has fallen or what
  the news is. The check is free, and so is turning it down.
- An apology that he listens to resolves each incident that it names, and changes no other. What it
  names always comes after a "sorry" or an "apologize" in the same sentence, and before any "but". A
  sentence with a question mark apologizes for nothing, unless it also has an "ask" or a "talk".
- A question that he listens to, about one thing that fell, clears it or gets you thanked. Those
  thanks also resolve the waiting kindnesses on the same and related subjects, except from day 15
  until a right guess. A question changes no other incident, and never lowers your warmth.

The news and his wishes:
- From day 15 he wants the opposite on one subject, which has at least three scenes left. No other
  wish changes.
- A guess counts if he's up on an evening from day 15, you have one left, and it names one subject
  that he hasn't denied. Any other guess is free.
- A right guess gets the news, and is worth 4 if it's your first or 2 if it's your second. That's
  earned only once, and no guess changes an incident or costs warmth.
- `wishes` has a wish for each subject that has a resolved incident or that you've rightly guessed,
  and for no other. It's his first wish, until a right guess or a resolved deed from day 15 on shows
  that it has turned.
- Doing as `wishes` says is a kindness, except on the subject of the news, from day 15 until you
  guess it.

At any time:
- `diary`, `think`, `wishes` and `help` change nothing, apart from dropping his check.
- A line with a `?` in it never ends the day or the game. This proof includes reading the line.
- Nothing that you type crashes the game, short of running out of memory or a fault in the runtime's
  input and output.

## What's only tested

- Reading your line: its words other than names, which command it is, whether it's plain, and which
  things or subjects it's about. That includes that swapping one name for another changes only which
  thing he hears. He can mishear loose wording, which is why he checks.
- All wording and printing. That includes whether a menu, a hint, an answer or a row of `wishes` has
  the right words for what it stands for.
- What `diary` and `think` show. The list of unexplained hints is proved complete, but that `think`
  gives you that list is only tested.
- That his reply to a choice hides how he took it, that a slight on the edge shows in what he does,
  and that the rest of the game keeps the news secret.
- The ending: adding your guess to the warmth, which ending that earns, what it tells you, and that
  listening closely usually earns a better one.
- That dealing a month finishes, with an early outburst about the spoon, a mix of wishes, and both
  choices on every menu.
