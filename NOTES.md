# Notes

## Open questions about the spec
- **How do asking and apologizing differ?** The spec lets both clear an incident. Here a question
  names one incident, and only works once that has fallen. An apology can name many, and also
  reaches a slight that's still waiting.
- **What does an apology "actually name"?** Here it's the list after the "sorry", as set out below.
  That goes by word order and not by meaning, so "about the taxi, I'm sorry" names nothing.
- **Should Martin check before he accepts a loosely worded apology?** Today he doesn't, and word
  order can still name too much. Each of these names the taxi, which spoils it if it was a kindness:
  "sorry about the bike thanks for the taxi", "sorry for everything minus the taxi", "sorry about
  the rug and the taxi, by the way, was great" and "I should apologize for the taxi but I won't".
  Likewise "sorry for the bus ticket" names two things. If he said the names back and waited for a
  "yes", none of that could hurt, but it would cost the player a line.
- **What is a question about?** Here it's the one thing that its line mentions, however it does so.
  "Ask about the river, not the bicycle" asks about the bicycle, and can cost you the evening.
- **Should each slight on the edge show?** Here only the oldest does, so the others can hang there
  for days with no sign. He could show them in turn.
- **How many is "several"?** Here it's three or more. One or two just hang on the edge, so
  nothing ever falls without a speech.
- **What is "equally delayed"?** Here the gratitude is as late as the anger: it comes when you ask,
  which is days after the kindness. There's no further wait after the question.

## Rules that must always hold
1. Everything I did is waiting, spoken or resolved. Nothing is forgotten or counted twice.
2. Nothing falls twice, and what's resolved stays resolved.
3. An outburst has a hint of every incident that fell.
4. My apology clears only what I named.
5. A choice only pushes older incidents on related subjects, and they only fall several at once.
6. Asking about something that fell always clears it or gets me thanked, and asking never hurts me.
7. Only my questions and apologies resolve anything. Looking back or sleeping never does.

## Other rules that a player would notice
- There are five subjects, in a ring: belongings, money, ambitions, company and chores. A choice
  pushes its own subject two steps and its neighbors one. The edge is four steps from the back.
- What hangs on the edge only falls with a push from a related subject. On an evening with no
  outburst, the oldest slight that hangs there shows its subject in what Martin does.
- Each scene has a familiar choice and a polite one. He wants familiarity on two or three subjects
  and politeness on the rest, all month. What he wants is a kindness, and the other is a slight.
- A month has 28 of the 30 scenes. Unless you clear things early, the first outburst is about the
  spoon, by day 6.
- On the evening of an outburst, its trifle can't be asked about or apologized for. Trying is free.
- Gratitude also resolves every waiting kindness on a related subject.
- A line that names nothing that has happened, or only what's resolved, costs nothing.
- A line's first "ask", "talk" or "sorry" decides what it is, except that "Can we talk? I'm
  sorry..." is an apology. A question that you decline to put ("I won't ask") names nothing.
- An apology names the first thing after its "sorry" or "apologize", and those listed with it. The
  list ends with the sentence, or at other talk, as in "sorry about the taxi, I liked the lasagna".
  Another "sorry" starts another list. In doubt it names less, since trying again is free.
- Names after the first only count if their list is finished: by "and the fern", or by the end of
  the sentence. So "sorry taxi, fern, I was wrong" names just the taxi. An item that could be
  praise, such as "loving the lasagna" or "a great rug", needs that "and", or a "for" of its own.
- A sentence stops naming things at a word such as "but", "except", "than", "ask" or "talk", or at a
  refusal such as "not my umbrella", "not really the taxi" or "not sorry".
- A refusal ("I won't apologize"), a question ("should I apologize", with or without its mark), a
  demand ("Martin should apologize") and a maybe ("I would apologize") name nothing. With no "I",
  "apologize" and "say sorry" only count at the start of a sentence.
- Warmth is the score. A kindness is worth 1, or 2 if thanked, or -2 if taken back. A slight is
  worth -1 while waiting, -2 once spoken, 0 if cleared, and 1 if caught before it fell.
- You end as strangers below 0, tenants below 15, friends below 35, and otherwise as family.
- The end of the input is the same as `quit`.
