# Notes

## Rules that must always hold
1. Nobody is given two places at once, or two moments at once. Whoever has a moment is on stage in one entrance for the whole of it, and those count as one place.
2. Nobody is given too little time to change costume and cross backstage.
3. A duty goes only to someone who is in tonight and knows it, and a lift only to a pair who are cleared to do it together.
4. Nothing is published until every essential duty is covered, and the captain has approved every cut.
5. Everyone whose show changes gets a sheet with all of their changes. That includes a moment that they gain or lose, or do with a new partner or from a new entrance.
6. Sheets that aren't on hold stand for a plan that's safe for today's book and absences.
7. A performer is sent only their own sheet.
8. Only a captain changes anything, and what the console has confirmed is never lost.
9. Replacing someone loses no duty, leaves everyone else's usual track with the same duties, and leaves nothing in the book that names the leaver as a performer.
10. A cut that the captain chose is never withdrawn because someone who isn't in that duty came back.
11. With nobody out and no rulings, a usual show that's safe is proposed as it's written.
12. Giving a duty that had no ruling, and undoing that at once, leaves every duty cast as it was. Rule 11 comes first, which only matters if an older program left the show recast with nobody out.

## Other rules
- A turnaround takes the old costume's time off, plus the new one's time on, plus the crossing. Exactly that much time is enough, and nothing is needed before a performer's first duty.
- A crossing that nobody has timed is impossible, even if there's a way through a third place.
- Whoever knows a duty has a costume for it, so no time is allowed for handing one over.
- A clearance is for one lift, one base and one flyer, and counts as knowing that lift. The usual pair needs one too.
- A performer who is in may lose a duty of their own, when that frees them to cover another.
- The book accepts a usual track that's impossible, as one may be at a new venue. The proposal then splits it.
- A proposal starts from the one before and keeps its covers where it can. Of those who are free, a spare is asked first.
- A lift that's handed over to give a duty back keeps one of its pair if it can, and always keeps anyone whose own lift it is.
- A `GIVE` outranks essential duties, which outrank optional ones. So it can leave an essential duty uncovered, which stops publishing. It's refused if it can't be fitted in with an earlier `GIVE`.
- A `GIVE` that stops working, after an edit to the book or a `CUT`, leaves its duty open until the captain withdraws or replaces it, even if someone else could cover.
- Any accepted command ends the chance to take a `GIVE` back exactly, even one that changes nothing, such as `IN` of someone who's already in.
- An optional duty can be cut even if someone could do it.
- `OUT` withdraws what was given to that performer. `IN` of someone who was already in withdraws nothing.
- A cut is forced whatever made its duty `TO CUT`, even a `GIVE` or an edit to the book. Cutting it again doesn't change its kind, and one that was saved before there were forced cuts counts as chosen.
- `REPLACE` withdraws the rulings on the leaver's duties even if they were in, and that includes a lift that they share.
- `REPLACE` rewrites no words, so a note, a duty's name or someone else's sheet that's on hold may still have the leaver's name in it.
- After publishing, any edit to the book or change to the absences puts HOLD on every sheet, until the captain publishes again. A new proposal alone doesn't, even from `UNDO` of a published cut, which the cast keep to until the next `PUBLISH`.
- Someone who is unaffected or out is told so in place of a sheet.
- A dropped or replaced performer's sheet goes with them, but their token doesn't. Until it's changed and the server restarted, it reads the sheet of a newcomer with that name, even on a connection that was already open.
- A token may have any number of connections, so anyone who holds one can fill the server and keep a captain out.
- Only the current night is kept. `NIGHT` with its own name is refused, and until the first `NIGHT` it's called first-night.
- Sending `SCENE`, `COSTUME` or `CROSSING` again replaces it. A second performer, place or duty of the same name is refused.
- A connection is closed after a failed sign-in, a line of over 4,096 bytes, or a day of silence or of waiting for a line to end. A note or a title is at most 500 bytes.
- A public address gets 30 wrong tokens, and then one every 2 seconds. While it has no tries left, even a right token is refused, unless it has 16 bytes or more.
- `LOGIN`, with any comments before it, has to fit in 4,096 bytes, begin within a minute and arrive within another. Until then, a full server may give the connection's place to a newcomer.

## Other rules, for moments
- The book accepts a moment that no entrance surrounds.
- Only an `ENTRANCE` puts someone on, whether it's their own or a cover. A moment may start or end just as it does.
- One of a person's moments may start as another ends. Turnarounds are counted as if the moments weren't there, and `BETWEEN` never names one.
- Moments rank as other duties do. Those who are already on are asked first. Someone is brought on in an entrance of their own or an open one if possible, or else in another performer's.
- A `GIVE` that can't get someone on is refused, and says so. If they've been given a moment that overlaps, it blames that `GIVE` instead.
- When an entrance is cut, its moments go to others who can be on, or are left open. That doesn't approve cutting them.
- `WHO` gives one reason for each person, so `isn't on then` comes before `is doing`.
- Someone with both a new partner and a new entrance gets `PARTNER`, and not `KEEP`.
- If a usual track has no entrance around a moment, `TRACK` says `during nothing`. If it has several, it names the first.
- A moment is listed after every ordinary duty that starts at the same time.
