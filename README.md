# It Isn't About the Spoon

This is a game for the terminal, about working out what someone really means. You share an apartment
with Martin, who says that everything is fine. He remembers all that you do, and when it finally
comes out, he makes a speech about whatever happened last. You have 28 days before the lease is up
to work out what each speech is really about, and what he wants from you.

## A first outburst

Build the game and start it. A seed always gives the same month, and without one you get a random
month.

    stet build
    tmp/main --seed 6

On each of the first four days, type `1` to make the first choice, and then an empty line to sleep.
On day 5, type the lines that are marked with `>` here, without the mark.

    > 1

    "It's fine," says Martin. "It's just that the spoon..." Something gives way.

    (tenderly) "You're halfway across a river with a spoon, someone's begging
    Jolene, and the numbers just keep going up."

    (voice rising) "It's always the last corner of the spoon, isn't it? The
    crispy bit. Just sitting there in the cold."

    (welling up) "Every spoon has a little wooden beak, if you think about it,
    and it sees everything."

    "So that's how I feel about the spoon." He looks as confused as you are.

    [ask NAME, sorry NAME, or Enter to sleep]

It isn't about the spoon. Each of the three hints points to an earlier day, and its tone shows how
he took what you did. The angry one is about the corner piece of lasagna that you ate on day 2.

    > ask about the lasagna

    Martin lets out a breath that he seems to have been holding for days. "I
    thought about that corner all through a meeting. I shouldn't need a label
    for mine to mean mine."

    His shoulders come down an inch. That's the lasagna cleared away.

    [ask NAME, sorry NAME, or Enter to sleep]

## How to play

Each morning you make a choice, and each evening you can talk to Martin. You can look back with
`diary`, `think` and `wishes` at any time of day, at no cost.

| Type | To |
|-|-|
| `1` or `2` | make the day's choice |
| `ask about the taxi` | ask about one thing that he has hinted at |
| `sorry for the lasagna and the bicycle` | apologize for just those things |
| `guess money` | guess which subject his news is about, from day 15 |
| `yes`, `no` | answer him, when he checks what he heard |
| `diary`, `diary taxi` | list what you did, or reread one day |
| `diary money`, `diary company chores` | list a subject's days, with each deed and any outcome |
| `think` | go over the hints that are still unexplained |
| `wishes` | list what he wants on each subject, as far as you last knew |
| an empty line, `sleep`, `bed`, `next`, `goodnight`, `go to sleep`, `go to bed` | end the day |
| `help` | list the commands |
| `quit`, `exit` | leave at once, with nothing saved |

A line with a `?` anywhere in it never ends the day or the game. So `quit?` and `next?` just get the
list of commands, like any line that the game doesn't know.

### The ledge

Martin has a private wish on each of five subjects: belongings, money, ambitions, company and
chores. His wishes are dealt afresh for each game. Each day's choice leaves an *incident*, which is
named after a thing, such as the taxi. It's a *kindness* if you did as he wishes on its subject, and
otherwise it's a *slight*.

Incidents pile up on a hidden ledge, like coins in an arcade machine. Each new one lands at the
back, four steps from the edge. It pushes the older ones on its own subject two steps, and those on
the two *related subjects* one step. Those are its neighbors in the list above, where chores is also
next to belongings.

An incident is *waiting* while it's on the ledge. When a choice pushes three or more to the edge,
they fall, and he has an outburst with a hint of each. They are then *spoken*. An incident is
*resolved* once a question or an apology has settled it.

### Talking, and warmth

*Warmth* is your score. Each incident counts once, by how it stands at the end of the month.

| The incident | How it gets that way | Warmth |
|-|-|-:|
| a waiting slight | It hasn't fallen. | -1 |
| a spoken slight | It fell, and you left it at that. | -2 |
| a slight that's *cleared* | You asked about it or apologized, after it fell. | 0 |
| a slight that's *caught in time* | You apologized before it fell. | 1 |
| a waiting or spoken kindness | You left it alone. | 1 |
| a kindness that's *thanked* | You asked about it after it fell, or it was in a flood. | 2 |
| a kindness that's *taken back* | You apologized for it. | -2 |

Asking about a spoken kindness sets off a *flood* of gratitude, in which he also thanks you for each
waiting kindness on the same and related subjects. If you ask about something that's still waiting,
or take back a kindness, he goes to bed and won't talk until the next evening. On the evening of an
outburst he won't discuss the thing that set it off, though trying is free.

You end as strangers with less than 0 warmth, as tenants with 0 to 14, as friends with 15 to 34, and
as family with 35 or more.

### The phone call

Just before day 15 he takes a phone call, and from then on he wants the opposite on one subject.
What you did earlier keeps its meaning, so compare how he takes things before and after. A subject's
list in the diary marks the call. From then until you guess the subject, there are no floods.

You have two guesses, on any evening from day 15 while he's up. A right one gets you the news, and
4 warmth if it's your first or 2 if it's your second. A wrong one only sends him to bed. The ending
tells the news either way.

In `wishes`, a subject says "(no idea yet)" until one of its incidents is resolved, or you rightly
guess it. The list doesn't give the news away, so a wish from before the phone call may be out of
date, with nothing to mark it. It shows the new one once you guess right, or resolve something that
you did on that subject from day 15 on.

### When he checks what he heard

A *plain* line counts at once. Case, extra spaces and one closing `.` or `!` don't matter.
- A plain apology is `sorry`, `I'm sorry`, `I am sorry`, `apologize` or `I apologize`, and then one
  or more names. Each may be led by `for` or `about`, and then by `the` or `your`. Between them
  comes a comma, `and`, or both: `I'm sorry for the taxi, the rug, and about your fern`.
- A plain question is `ask`, then any of `Martin`, `about` and `the` in that order, and one name. It
  may close with `?` instead.
- A plain guess is `guess` and one subject. It may close with `?` too.

Any other wording is *loose*. He could mishear it, so he checks first: "You're apologizing for the
taxi?" It counts if your next line is just `yes` or `y`. A `no`, an `n` or an empty line drops it at
no cost, and the evening goes on. Any other line drops it too, and is then handled as usual.

## What's proved

These rules are proved for every month and every command. They start once the game has read your
line, and stop before it puts its answer into words. Those two jobs are only tested, except where a
rule says more.

### Incidents

- A month has 28 different scenes. Each day's choice leaves one incident: a kindness if it's what
  Martin wants on that day, and otherwise a slight. How he took it never changes, and nor does the
  record of what you chose.
- Every incident is waiting, spoken or resolved. None is forgotten, remembered twice or falls twice,
  and what's resolved stays resolved.
- A choice pushes waiting incidents on its own subject two steps, and those on the two related
  subjects one. If it pushes three or more to the edge, they all fall. Otherwise nothing does.
- An outburst has a hint of each incident that fell.
- Only a question or an apology resolves anything.
- Warmth adds up each incident once, at the values in the table above.

### Talking

- He listens from the day's choice until you sleep, quit or send him to bed. On the evening of an
  outburst, he won't discuss the thing that set it off.
- Splitting a line into words finds each of the 30 names just if you typed it as a whole word,
  whatever stands beside it. Which of those he takes the line to be about is only tested.
- He goes to bed if you ask about something that's still waiting, take back a kindness or guess
  wrong, and for no other reason.
- Talking changes an incident or sends him to bed only after a line that's read as plain, or a "yes"
  to what he has just said back. That "yes" follows the plain line's rules, and works once.
- He checks a line that isn't plain if it would reach an unresolved incident, or count as a guess.
  Whether he checks, and what he says back, don't depend on how he feels, what has fallen or what
  the news is. The check is free, and so is turning it down.
- An apology that he listens to resolves each incident that it names, and changes no other. What it
  names always comes after a "sorry" or an "apologize" in the same sentence, and before any "but". A
  sentence with a question mark apologizes for nothing, unless it also has an "ask" or a "talk".
- A question that he listens to, about one thing that fell, clears it or gets you thanked. Those
  thanks also resolve the waiting kindnesses on the same and related subjects, except from day 15
  until a right guess. A question changes no other incident, and never lowers your warmth.

### The news and his wishes

- From day 15 he wants the opposite on one subject, which has at least three scenes left. No other
  wish changes.
- A guess counts if he's up on an evening from day 15, you have one left, and it names one subject
  that he hasn't denied. Any other guess is free.
- A right guess gets the news, and is worth 4 if it's your first or 2 if it's your second. That's
  earned only once, and no guess changes an incident or costs warmth.
- `wishes` has a wish for each subject that has a resolved incident or that you've rightly guessed,
  and for no other. It's his first wish, until a right guess or a resolved deed from day 15 on shows
  that it has turned.
- Doing as `wishes` says is a kindness, except on the subject of the news, from day 15 until you
  guess it.

### At any time

- `diary`, `think`, `wishes` and `help` change nothing, apart from dropping his check.
- A line with a `?` in it never ends the day or the game. This proof includes reading the line.
- Nothing that you type crashes the game, short of running out of memory or a fault in the runtime's
  input and output.

## What's only tested

- Reading your line is only tested, apart from what's listed above. That covers its words other than
  names, which command it is, whether it's plain, and which things or subjects it's about. It also
  covers that swapping one name for another changes only which thing he hears.
- All wording and printing is only tested, including whether a menu, a hint, an answer or a row of
  `wishes` has the right words for what it stands for.
- What `diary` and `think` show is only tested. The list of unexplained hints is proved complete,
  but that `think` gives you that list isn't.
- Tests check that his reply to a choice hides how he took it, that a slight on the edge shows in
  what he does, and that the rest of the game keeps the news secret.
- Tests check that the ending adds your guess to the warmth, which ending that earns, what it tells
  you, and that listening closely usually earns a better one.
- Tests check that dealing a month finishes, with an early outburst about the spoon, a mix of
  wishes, and both choices on every menu.
