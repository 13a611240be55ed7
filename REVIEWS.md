# Reviews

## 2027-01-07, at f3353ef
**No bug found.**

What I tried, on the built program:
- 2,000 months of random play (411,000 lines, with negative and extreme seeds), against a separate
  model of the rules. The hints and their tones, questions, apologies, checks, floods, guesses,
  `think`, the diary's subjects, `wishes` and the final warmth all agreed.
- 500 months with no talk, whose first outburst was always about the spoon and came by day 6. Played
  with every wish known, they all ended as family.
- About 70 odd lines: refusals, questions inside apologies, repeated names, doubled marks, control
  characters and Unicode. None changed an incident without a plain form or a "yes".
- Fourteen kinds of 10 MB line. The worst took 0.8 s and 258 MB.
- CRLF, a real terminal with Ctrl-D during a check, closed input, a full output device, bad options,
  and the game's output fed back in as its input.

For the owner to decide. These are gaps that README.md or NOTES.md names, and each can cost a player:
1. **`wishes` can give advice that's now wrong, with no mark on the row.** With seed 6, choose 1 each
   day, and type "sorry fern" on day 6. On the morning of day 17, chores says "pitch in", but
   scrubbing the skillet (choice 2) is a slight. A row can even be out of date when it first appears:
   with no earlier talk, "ask fern" on day 17 fills in "pitch in". This keeps the news secret, and is
   the open question in NOTES.md.
2. **He can hear the opposite of a loose line.** On day 5 of that month, "sorry for everything minus
   the taxi" gets "You're apologizing for the taxi?", and a careless "yes" spoils that kindness. On
   day 15, "guess not money" gets "You think it's about money?". The check always came first.
3. **Leaving isn't confirmed, and nothing is saved.** Even "quit?" on the evening of day 28 ends the
   game with no ending. It prints the seed, but the month has to be typed again.
