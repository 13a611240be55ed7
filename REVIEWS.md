# Reviews

## 2027-01-07, at f3353ef
**No bug found.**

What I tried, on the built program:
- 2,000 months of random play (411,000 lines, with negative and extreme seeds), against a separate
  model of the rules. The hints and their tones, questions, apologies, checks, floods, guesses,
  `think`, the diary's subjects, `wishes` and the final warmth all agreed.
- 500 months with no talk, whose first outburst was always about the spoon and came by day 6. Played
  with every wish known, they all ended as family.
- About 70 odd lines: refusals, questions inside apologies, repeated names, doubled marks, control
  characters and Unicode. None changed an incident without a plain form or a "yes".
- Fourteen kinds of 10 MB line. The worst took 0.8 s and 258 MB.
- CRLF, a real terminal with Ctrl-D during a check, closed input, a full output device, bad options,
  and the game's output fed back in as its input.

For the owner to decide. These are gaps that README.md or NOTES.md names, and each can cost a player:
1. **`wishes` can give advice that's now wrong, with no mark on the row.** With seed 6, choose 1 each
   day, and type "sorry fern" on day 6. On the morning of day 17, chores says "pitch in", but
   scrubbing the skillet (choice 2) is a slight. A row can even be out of date when it first appears:
   with no earlier talk, "ask fern" on day 17 fills in "pitch in". This keeps the news secret, and is
   the open question in NOTES.md.
2. **He can hear the opposite of a loose line.** On day 5 of that month, "sorry for everything minus
   the taxi" gets "You're apologizing for the taxi?", and a careless "yes" spoils that kindness. On
   day 15, "guess not money" gets "You think it's about money?". The check always came first.
3. **Leaving isn't confirmed, and nothing is saved.** Even "quit?" on the evening of day 28 ends the
   game with no ending. It prints the seed, but the month has to be typed again.

## 2027-01-08, at 7d484f2
**One small bug: the game misses "skillet" if the next word begins with "me".** With seed 6, choose 1
each day, and type any one of these on the evening of day 18:

| Line | Right answer | What it did |
|-|-|-|
| sorry the skillet messed up the rug | "You're apologizing for the skillet?" | "You're apologizing for the rug?", and "yes" spoils that kindness |
| sorry about the skillet mess | "You're apologizing for the skillet?" | "Sorry for what, exactly?" |
| ask about the skillet mess | "You're asking about the skillet?" | "About what?" |
| ask about the skillet mess and the fern | "One thing at a time" | "You're asking about the fern?" |
| diary skillet mess | day 17's entry | listed every day |

NOTES.md says that an apology names the first thing after its "sorry", and that in a question he
hears every name. These lines get the right answers with "stained" for "messed up" and "fiasco" for
"mess", and "sorry about the fern mess" works too. No incident changed without a "yes".

What I tried, on the built program, where the last review didn't look:
- All 30 names in the same loose lines, beside each of 1,000 words (121,000 lines). Only the skillet
  was read differently.
- 4,000 plain apologies made from README.md's forms, with up to 30 names. Each resolved at once just
  what it named.
- The wording of 1,500 random months. Menus, hints, all 120 confessions and thanks, the diary's list
  and entries, and the ending's wishes, signs and counts agreed with what was chosen. No line was
  wider than 79 columns.
- Reading all 30 scenes and 10 pieces of news against the wishes that they stand for.
- 100 games with no seed. The seed that each printed gave the same month again.

For the owner to decide:
1. **Some natural apologies name nothing.** On day 5 of that month, "sorry I didn't ask about the
   lasagna" gets "Sorry for what, exactly?". So does correcting his check with "No, I'm sorry for the
   lasagna". NOTES.md allows for both, and "sorry lasagna" still works afterward.
2. **"next?" ends the evening at once.** Neither the help nor README.md lists "next". On day 28 it
   goes straight to the ending, so a player who was asking what to do next loses their last talk.
