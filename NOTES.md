# Notes

## Open questions
- Does a lift's usual pair need clearing too? Taken as yes. A clearance is for one lift, one base and one flyer, and counts as knowing that lift.
- May a performer who is in lose a duty of their own? Taken as yes, when that frees them to cover another.
- Do covers share the absent performer's costume? Taken as no: whoever knows a duty has a costume for it, so no time is allowed for handing one over.
- What if nobody has timed a crossing? Taken as impossible, even if there's a way through a third place.

## Rules that must always hold
1. Nobody is given two places at once.
2. Nobody is given too little time to change costume and cross backstage.
3. A lift goes only to a pair who are cleared to do it together.
4. A duty goes only to someone who is in tonight and knows it.
5. Nothing is published until every essential duty is covered, and the captain has approved every cut.
6. Everyone whose show changes gets a sheet with all of their changes.
7. Only a captain changes anything, and what the console has confirmed is never lost.
