# It Isn't About the Spoon

A game for the terminal. You share an apartment with Martin, who says that everything is fine. Each
of your 28 daily choices drops a slight or a kindness onto a hidden ledge, and pushes older ones
toward the edge. When several fall, he makes a speech about whatever happened last:

    (tenderly) "You're halfway across a river with a spoon, someone's begging
    Jolene, and the numbers just keep going up."

It isn't about the spoon. Work out what it is about, and what he wants from you, before the lease is
up. His wishes are dealt afresh for each game.

## Playing

    stet build
    tmp/main             # a random month
    tmp/main --seed 6    # the same month every time

| Type | To |
|-|-|
| `1` or `2` | make the day's choice |
| `ask about the taxi` | clear a slight that he hinted at, or set off his thanks for a kindness |
| `sorry for the lasagna and the bicycle` | clear just those slights, even if he hasn't brought them up |
| `diary`, `diary taxi` | list what you did, or reread one day |
| `think` | go over the hints that are still unexplained |
| an empty line, or `sleep` | end the day |
| `help`, `quit` | list the commands, or leave. Nothing is saved |

You can talk once the day's choice is made. He goes to bed if you ask about something that hasn't
fallen, or apologize for something that he liked. That apology also spoils the kindness.

## What's proved

- Every incident is waiting, spoken or resolved. None is forgotten, remembered twice or falls twice,
  and what's resolved stays resolved.
- A choice only moves incidents on related subjects, and they fall three or more at a time.
- The reply to any command has the hint for each incident that fell. The hints' wording and their
  printing are only tested.
- An apology changes no incident that it doesn't name. Finding the names in what you typed is only
  tested.
- Once Martin hears a question about something that fell, it's cleared or thanked, and no question
  lowers your score. Whether he's listening is only tested.

Also only tested: which subjects are related and how far things are pushed, the deal, the diary, the
endings and their balance, and that a month runs to its end without a crash. That the same scene is
never played twice is tested, and checked at run time.
