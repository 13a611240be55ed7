# Notes

## Open questions about the spec
None.

## Rules that must always hold
1. Everything I did is waiting, spoken or resolved. Nothing is forgotten or counted twice.
2. Nothing falls twice, and what's resolved stays resolved.
3. An outburst has a hint of every incident that fell.
4. My apology clears only what I named.
5. A choice only pushes older incidents on related subjects, and they only fall several at once.
6. Asking about something that fell always clears it or gets me thanked, and asking never hurts me.
7. Only my questions and apologies resolve anything. Looking back or sleeping never does.
8. Talking changes an incident or sends Martin to bed only after a plain line, or after my "yes" to
   the names or the subject that he has just said back.
9. A "yes" does just what he said back, and only once.
10. His checking, and my turning it down, cost nothing and give nothing away.
11. What I did keeps the meaning that it had on its day. The news never changes an earlier
    incident's feeling, its deed in the diary, or what he admits about it.
12. Until the ending, only his answers to my guesses, and how he takes my choices from day 15, can
    give away which subject the news is about.
13. A guess changes no incident, never lowers my warmth, and earns warmth once at most.
14. Looking up his wishes costs nothing and changes nothing, apart from dropping his check.
15. A subject says "(no idea yet)" until one of its incidents is resolved, or I've rightly guessed
    it.
16. A line with a question mark never ends the day or the game.
17. He hears all 30 names alike. Swapping one name for another changes only which thing he hears,
    whatever words stand beside it.

## Other rules that a player would notice
- There are five subjects, in a ring: belongings, money, ambitions, company and chores. A choice
  pushes its own subject two steps and its neighbors one. The edge is four steps from the back.
- "Several" is three or more. One or two just hang on the edge, so nothing falls without a speech.
- What hangs on the edge only falls with a push from a related subject. On an evening with no
  outburst, the oldest slight that hangs there shows its subject in what Martin does. No other does.
- Each scene has a familiar choice and a polite one. He wants familiarity on two or three subjects
  and politeness on the rest, at first. What he wants is a kindness, and the other is a slight.
- The seed picks the news from the subjects with at least three scenes in days 15 to 28. From day 15
  he wants the opposite on that subject, whether or not you guess it. Counting scenes to narrow it
  down is fair play, and doesn't break rule 12.
- A month has 28 of the 30 scenes. Unless you clear things early, the first outburst is about the
  spoon, by day 6.
- On the evening of an outburst, its trifle can't be asked about or apologized for. Trying is free.
- A question names one incident, and only works once that has fallen. An apology can name many, and
  also reaches a slight that's still waiting.
- Gratitude comes as soon as you ask. It also resolves every waiting kindness on a related subject,
  except from day 15 until a right guess. A flood that was missed isn't made up for.
- A guess is free, and is told why it doesn't count: before day 15, after a right guess or two wrong
  ones, in the morning, after he has gone to bed, with no subject or several, or with a subject that
  he has denied. If several of those apply, it's told the first.
- A plain guess has a question's leeway on case, spaces and one closing ".", "!" or "?", but has no
  other words. So "guess about money" is loose. A line with an "ask", a "talk" or a "sorry" is never
  a guess.
- While you could guess, a question that names any subject, and no incident that has happened,
  points you to "guess".
- The diary lists several subjects in the ring's order, however you typed them. Only a subject's
  list marks the phone call, and only if it has a day in it.
- In "wishes", the news's subject has the new wish once you've rightly guessed it, or resolved one
  of its incidents from day 15 on. What counts is the day of the deed, not the day it was resolved.
  A row that may be out of date has no mark.
- A line that names nothing that has happened, or only what's resolved, costs nothing.
- When he checks a loose line, he lists all the names that he heard and that have happened, in the
  diary's order. A "yes" does what the plain line with those names does.
- He doesn't check a line that can change nothing: in the morning, after he has gone to bed, a
  question about several incidents, a guess that wouldn't count, or a line that names only what's
  resolved, what hasn't happened or that evening's trifle.
- A "yes" or a "no" is the whole line, with a plain line's leeway on case, spaces and one closing
  "." or "!". With nothing to answer, it changes nothing.
- "I’m sorry" is plain with either apostrophe. "Im sorry", "apologise", "&" and "and," are loose.
- He hears names by word order and not by meaning, so "about the taxi, I'm sorry" names nothing. In
  a question, he hears every name that the line mentions.
- A line's first "ask", "talk" or "sorry" decides what it is, except that "Can we talk? I'm
  sorry..." is an apology. A question that you decline to put ("I won't ask") names nothing.
- An apology names the first thing after its "sorry" or "apologize", and those listed with it. The
  list ends with the sentence, or at other talk, as in "sorry about the taxi, I liked the lasagna".
  Another "sorry" starts another list. In doubt it names less, since trying again is free.
- Names after the first only count if their list is finished: by "and the fern", or by the end of
  the sentence. So "sorry taxi, fern, I was wrong" names just the taxi. An item that could be
  praise, such as "loving the lasagna" or "a great rug", needs that "and", or a "for" of its own.
- A sentence stops naming things at a word such as "but", "except", "than", "ask" or "talk", or at a
  refusal such as "not my umbrella", "not really the taxi" or "not sorry".
- A refusal ("I won't apologize"), a question ("should I apologize", with or without its mark), a
  demand ("Martin should apologize") and a maybe ("I would apologize") name nothing. With no "I",
  "apologize" and "say sorry" only count at the start of a sentence.
- Warmth is the score. A kindness is worth 1, or 2 if thanked, or -2 if taken back. A slight is
  worth -1 while waiting, -2 once spoken, 0 if cleared, and 1 if caught before it fell. A right
  guess is worth 4 if it's your first, and 2 if it's your second.
- You end as strangers below 0, tenants below 15, friends below 35, and otherwise as family.
- The end of the input is the same as `quit`.
