# Notes

## Open questions
- Does a lift's usual pair need clearing too? Taken as yes. A clearance is for one lift, one base and one flyer, and counts as knowing that lift.
- May a performer who is in lose a duty of their own? Taken as yes, when that frees them to cover another.
- Do covers share the absent performer's costume? Taken as no: whoever knows a duty has a costume for it, so no time is allowed for handing one over.
- What if nobody has timed a crossing? Taken as impossible, even if there's a way through a third place.
- Should `UNDO` of a cut that's already published put the sheets on hold? Taken as no: it only makes a new proposal, and the cast keep to the cut until that's published.
- Should dropping a performer end their token? Taken as no: tokens are settings and go by name, so until it's replaced and the server restarted, theirs reads the sheet of a newcomer with that name, even on a connection that was already open. The alternatives are to refuse a name that has been dropped, or to issue tokens from the console.
- Should one token be limited to a few connections? Taken as no, so someone who has signed in could take every place on the server and keep a captain out. A limit would have to close their oldest connection, or refuse their newest.

## Rules that must always hold
1. Nobody is given two places at once.
2. Nobody is given too little time to change costume and cross backstage.
3. A lift goes only to a pair who are cleared to do it together.
4. A duty goes only to someone who is in tonight and knows it.
5. Nothing is published until every essential duty is covered, and the captain has approved every cut.
6. Everyone whose show changes gets a sheet with all of their changes.
7. Only a captain changes anything, and what the console has confirmed is never lost.
8. Sheets that aren't on hold stand for a plan that's safe for today's book and absences.
9. A performer is sent only their own sheet.

## Other rules
- A turnaround takes the old costume's time off, plus the new one's time on, plus the crossing. Exactly that much time is enough, and nothing is needed before a performer's first duty.
- A track is a sequence, so a line or a lift in the middle of a number is entered between two shorter duties, and not on top of a long one.
- The book accepts a usual track that's impossible, as one may be at a new venue. The proposal then splits it.
- A proposal starts from the one before and keeps its covers where it can, but gives duties back to their usual performers when that's possible. Of those who are free, a spare is asked first.
- A `GIVE` outranks essential duties, which outrank optional ones. So it can leave an essential duty uncovered, which stops publishing. It's refused if it can't be fitted in with an earlier `GIVE`.
- A `GIVE` that stops working, after an edit to the book or a `CUT`, leaves its duty open until the captain withdraws or replaces it, even if someone else could cover.
- An optional duty can be cut even if someone could do it.
- `OUT` withdraws what was given to that performer. `IN` withdraws each `GIVE` and `CUT` of their own duties.
- After publishing, any edit to the book or change to the absences puts HOLD on every sheet, until the captain publishes again. A new proposal alone doesn't.
- Someone who is unaffected or out is told so in place of a sheet.
- A dropped performer's sheet goes with them.
- Only the current night is kept. `NIGHT` with its own name is refused, and until the first `NIGHT` it's called first-night.
- Sending `SCENE`, `COSTUME` or `CROSSING` again replaces it. A second performer, place or duty of the same name is refused.
- A connection is closed after a failed sign-in, a line of over 4,096 bytes, or silence for a day. A note or a title is at most 500 bytes.
- A public address gets 30 wrong tokens, and then one every 2 seconds. While it has no tries left, even a right token is refused, unless it has 16 bytes or more.
- `LOGIN`, with any comments before it, has to fit in 4,096 bytes, begin within a minute and arrive within another. Until then, a full server may give the connection's place to a newcomer.
