# Notes

## Open questions about the spec
None.

## Rules that must always hold
1. Everything I did is waiting, spoken or resolved. Nothing is forgotten, counted twice or falls
   twice, and what's resolved stays resolved.
2. A choice only pushes older incidents on its own and related subjects, and they only fall several
   at once.
3. An outburst has a hint of every incident that fell.
4. Only my questions and apologies resolve anything, so sleeping never does. Looking back, which
   includes looking up his wishes, costs nothing and changes nothing, apart from dropping his check.
5. My apology clears only what I named.
6. Asking about something that fell always clears it or gets me thanked, and asking never hurts me.
7. Talking changes an incident or sends Martin to bed only after a plain line, or after my "yes" to
   his check. That does just what he has just said back, and only once. His checking, and my turning
   it down, cost nothing and give nothing away.
8. What I did keeps the meaning that it had on its day. The news never changes an earlier incident's
   feeling, its deed in the diary, or what he admits about it.
9. Until the ending, only his answers to my guesses, and how he takes my choices from day 15, can
   give away which subject the news is about. Counting scenes to narrow it down is fair play.
10. A guess changes no incident, never lowers my warmth, and earns warmth once at most.
11. A subject says "(no idea yet)" until one of its incidents is resolved, or I've rightly guessed
    it.
12. A line with a question mark never ends the day or the game.
13. He hears all 30 names alike. Swapping one name for another changes only which thing he hears,
    whatever words stand beside it.

## Other rules that a player would notice
The month:
- A month has 28 of the 30 scenes. Unless you clear things early, the first outburst is about the
  spoon, by day 6.
- Each scene has a familiar choice and a polite one. At first he wants familiarity on two or three
  subjects, and politeness on the rest.
- One or two incidents just hang on the edge, and only fall with a push from their own or a related
  subject. On an evening with no outburst, the oldest slight that hangs there shows its subject in
  what Martin does. No other does.
- A flood that was missed because of the news isn't made up for.
- The diary gives several days in their own order, and several subjects in README.md's, however you
  typed them. Only a subject's list marks the phone call, and only if it has a day in it.
- The end of the input is the same as `quit`.

Talking:
- A line that can change nothing is free, and he doesn't check it. That's any talk in the morning or
  after he has gone to bed, a question about several incidents, a guess that wouldn't count, a "yes"
  or a "no" with nothing to answer, and a line that names nothing but what's resolved, what hasn't
  happened or what set off that evening's outburst.
- When he does check, he lists all the names that he heard and that have happened, in the diary's
  order. A "yes" does what the plain line with those names does.
- A guess that doesn't count is told why: before day 15, after a right guess or two wrong ones, in
  the morning, after he has gone to bed, with no subject or several, or with a subject that he has
  denied. If several of those apply, it's told the first.
- While you could guess, a question that names any subject, and no incident that has happened,
  points you to "guess".

Reading a line:
- Apart from rule 12, a command such as "sleep" or "diary" ignores ASCII marks. It isn't known with
  any other mark on it, so "sleep..." ends the day and "sleep…" doesn't. In talk, any mark ends a
  word.
- A "yes" or a "no" has a plain line's leeway on case, spaces and one closing "." or "!".
- "I’m sorry" is plain with either apostrophe.
- A line's first "ask", "talk" or "sorry" decides what it is, and it's then never a guess. But "Can
  we talk? I'm sorry..." is an apology.
- In a question he hears every name that the line mentions, unless you decline to put it ("I won't
  ask"), which names nothing.
- An apology names the first thing after its "sorry" or "apologize", and those listed with it. It
  goes by word order, so "about the taxi, I'm sorry" names nothing. In doubt it names less, since
  trying again is free.
  - The list ends with the sentence, or at other talk, as in "sorry about the taxi, I liked the
    lasagna". Another "sorry" starts another list.
  - Names after the first only count if their list is finished: by "and the fern", or by the end of
    the sentence. So "sorry taxi, fern, I was wrong" names just the taxi. An item that could be
    praise, such as "loving the lasagna" or "a great rug", needs that "and", or a "for" of its own.
  - A sentence names nothing more after a word such as "but", "except", "than", "ask" or "talk", or
    after a refusal such as "not my umbrella", "not really the taxi" or "not sorry".
  - A refusal ("I won't apologize"), a question ("should I apologize", with or without its mark), a
    demand ("Martin should apologize") and a maybe ("I would apologize") name nothing. With no "I",
    "apologize" and "say sorry" only count at the start of a sentence.
