# Notes

## Open questions about the spec
- **How do asking and apologizing differ?** The spec lets both clear an incident. Here a question
  names one incident, and only works once that has fallen. An apology can name many, and also
  reaches a slight that's still waiting.
- **How many is "several"?** Here it's three or more. One or two just hang on the edge, so
  nothing ever falls without a speech.
- **What is "equally delayed"?** Here the gratitude is as late as the anger: it comes when you ask,
  which is days after the kindness. There's no further wait after the question.

## Rules that must always hold
1. Everything I did is waiting, spoken or resolved. Nothing is forgotten or counted twice.
2. Nothing falls twice, and what's resolved stays resolved.
3. An outburst has a hint of every incident that fell.
4. My apology clears only what I named.
5. A choice only pushes older incidents on related subjects, and they only fall several at once.
6. Asking about something that fell always clears it or gets me thanked, and asking never hurts me.
