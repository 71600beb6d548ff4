# Notes

## Rules that must always hold
1. Nobody is given two places at once, or two moments at once. Whoever has a moment is on stage in one entrance for the whole of it, and those count as one place.
2. Nobody is given too little time to change costume and cross backstage.
3. A duty goes only to someone who is in tonight and knows it, and a lift only to a pair who are cleared to do it together.
4. Nothing is published until every essential duty is covered, and the captain has approved every cut.
5. Everyone whose show changes gets a sheet with all of their changes. That includes a moment that they gain or lose, or do with a new partner or from a new entrance.
6. Sheets that aren't on hold stand for a plan that's safe for today's book and absences.
7. A performer is sent only their own sheet.
8. Only a captain changes anything, and what the console has confirmed is never lost.
9. Replacing someone loses no duty, leaves everyone else's usual track with the same duties, and leaves nothing in the book that names the leaver as a performer.
10. A cut that the captain chose is never withdrawn because someone who isn't in that duty came back.
11. With nobody out and no rulings, a usual show that's safe is proposed as it's written.
12. Giving a duty that had no ruling, and undoing that at once, leaves every duty cast as it was. Rule 11 comes first, which only matters if an older program left the show recast with nobody out.

## Other rules

### The book
- It accepts a usual track that's impossible, as one may be at a new venue, and a moment that no entrance surrounds. The proposal then recasts what it can.
- Sending `SCENE`, `COSTUME` or `CROSSING` again replaces it. A second performer, place or duty of the same name is refused.
- A clearance counts as knowing that lift.
- `REPLACE` rewrites no words, so a note, a duty's name or someone else's sheet that's on hold may still have the leaver's name in it.
- A note or a title is at most 500 bytes.

### Time
- A turnaround takes the old costume's time off, plus the new one's time on, plus the crossing. Exactly that much time is enough, and nothing is needed before a performer's first duty.
- A crossing that nobody has timed is impossible, even if there's a way through a third place.
- Whoever knows a duty has a costume for it, so no time is allowed for handing one over.
- A moment may start or end just as its entrance does, and one of a person's moments may start as another ends.

### Who is cast
- A `GIVE` outranks essential duties, which outrank optional ones. So it can leave an essential duty uncovered, which stops publishing.
- A performer who is in may lose a duty of their own, when that frees them to cover another.
- Of those who are free, a spare is asked first.
- Someone is brought on for a moment in an entrance of their own or an open one if possible, or else in another performer's.
- A lift that's handed over to give a duty back keeps one of its pair if it can, and always keeps anyone whose own lift it is.

### Rulings
- A `GIVE` is refused if it can't be fitted in with an earlier one, or can't get someone on for a moment. If they've been given a moment that overlaps, the refusal blames that `GIVE`.
- A `GIVE` that stops working, after an edit to the book or a `CUT`, leaves its duty open until the captain withdraws or replaces it, even if someone else could cover.
- When an entrance is cut, its moments go to others who can be on, or are left open. That doesn't approve cutting them.
- `OUT` withdraws what was given to that performer. `IN` of someone who was already in withdraws nothing.
- A lift is in the track of both of its pair, so either's return or replacement withdraws its ruling.
- A cut is forced whatever made its duty `TO CUT`, even a `GIVE` or an edit to the book. One that was saved before there were forced cuts counts as chosen.

### Sheets and lists
- Someone who is unaffected or out is told so in place of a sheet, and a dropped or replaced performer's sheet goes with them.
- Someone with both a new partner and a new entrance gets `PARTNER`, and not `KEEP`. `BETWEEN` never names a moment.
- `WHO` gives one reason for each person, so `isn't on then` comes before `is doing`.
- If a usual track has no entrance around a moment, `TRACK` says `during nothing`. If it has several, it names the first.
- A moment is listed after every ordinary duty that starts at the same time.
- `NIGHT` with the current night's name is refused, and until the first `NIGHT` that's first-night.

### Connections
- A connection is closed after a failed sign-in, a line of over 4,096 bytes, or a day of silence or of waiting for a line to end.
- A public address gets 30 wrong tokens, and then one every 2 seconds. While it has no tries left, even a right token is refused, unless it has 16 bytes or more.
- `LOGIN`, with any comments before it, has to fit in 4,096 bytes, begin within a minute and arrive within another. Until then, a full server may give the connection's place to a newcomer.
