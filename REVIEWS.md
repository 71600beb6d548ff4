# Reviews

## 2027-01-08, at 38852ad

One bug was found. No unsafe plan, wrong sheet, panic or lost change was seen.

### What was tried, on the built server
- About 5,000 random evenings on small shows, with moments, `GIVE`, `CUT`, `UNDO`, `RETIME` and `REPLACE`. A separate model checked each proposal for safety and for missed cover, each `GIVE`'s answer, `WHO`, and every sheet of 11,000 publications.
- Tens of thousands of generated shows of up to about 1,400 duties, taking performers out and bringing them back.
- Five shapes of a full book, including 2,000 lifts with about 100 pairs each. The slowest command took 0.3 s, and the server reached 130 MB.
- Odd text and times, half a line, a stranger, a performer who sends a captain's commands, 300 connections on one token, and the demo sent twice.
- Killing the server while two captains replace and publish, a second server on the same folder, and a data file cut short.

### Bug 1: with nobody out and no rulings, the show can stay recast, and nothing says so
Send this to an empty server, with README.md's `console`. It has three dancers, a swing and 64 entrances, and there's no way to cross backstage.

    { echo LOGIN replace-this-token-1
      for p in ana bex cleo sam; do echo PERFORMER $p; done
      for p in ana bex cleo sam; do for t in ana bex cleo; do echo KNOWS $p TRACK $t; done; done
      printf '%s\n' 'PLACE left' 'PLACE right' 'PLACE bridge' 'COSTUME c 0:10 0:10' 'SCENE s'
      for i in $(seq 0 15); do m=$((4 * i))
        echo ENTRANCE ana$i-0 s $((m+2)):15-$((m+3)):45 optional ana c bridge bridge
        echo ENTRANCE bex$i-1 s $m:30-$((m+1)):00 essential bex c right left
        echo ENTRANCE bex$i-2 s $((m+2)):30-$((m+3)):15 optional bex c left right
        echo ENTRANCE cleo$i-3 s $((m+1)):45-$((m+2)):00 essential cleo c bridge bridge
      done
      printf '%s\n' PROPOSE 'GIVE ana0-0 bex' 'UNDO ana0-0' PROPOSE 'REVIEW s' 'PUBLISH 4' QUIT
    } | console

**The right answer.** Proposal 4 is `s: 64 as usual`, as proposal 1 was, and nobody gets a sheet. NOTES.md says that a proposal "gives duties back to their usual performers when that's possible". If the search gave up, README.md says that `REVIEW` tells the captain so. Its one exception is an entrance with hundreds of moments, and this show has none.

**What it did.** After the `UNDO`, Bex still has `ana0-0`. Proposal 4 is `s: 16 as usual, 48 recast` and `ready`, and no line of `REVIEW s` says "not every reshuffle was tried". Publishing gives sheets to Ana, Bex and Sam, and neither Ana nor Bex does any of their own track. More `PROPOSE`s change nothing. `NIGHT` puts it right, but would also wipe any absences and rulings.

It's rare, and was only seen where some crossings aren't timed. It doesn't need a `GIVE`: in a show of 575 duties, `OUT` of three, `PROPOSE`, `IN` of all three and `PROPOSE` left 138 recast, again with no warning.

### Known gaps, for the owner to decide
Each is named in README.md or NOTES.md, and was tried.
1. **The planner gives up on ordinary shows.** Of 400 shows of 134 to 465 duties, with three out, one swing and every crossing timed, 294 had a duty marked "not every reshuffle was tried". In 30, just sending `PROPOSE` again covered more, which README.md doesn't suggest. In other shows, an essential duty was `UNCOVERED` while `WHO` listed someone who was free. The mark is only in a duty's own line, and not in `PROPOSE`'s summary, so a captain may cut what could be covered.
2. **`REPLACE` answers a plain `OK` when it costs the show its lifts.** In the demo, `REPLACE finn hal` and `PROPOSE` is `ready`, with the swan taken from Ana and given to Eli and Cleo. This is NOTES.md's first question.
3. **A mistyped `NIGHT` can't be taken back.** `NIGHT fridya` wipes the absences, the rulings and the published sheets at once.
4. **Anyone with a performer's token can keep the captain out,** by filling the server. The captain gets `ERR down the server is full`.
5. **A leaver's token reads the sheet of a later performer with that name.** After `REPLACE finn hal` and `REPLACE eli finn`, the first Finn's token signs in as the second.
6. **`UNDO` of a published cut puts nothing on hold.** The captain's reply has the duty `as usual` and the proposal `ready`, while the performer's sheet still says `SKIP`, until the next `PUBLISH`.
7. **An entrance with very many moments stays with its cover,** with no warning, after its performer is back. That was seen with 1,999 moments. With 1,000, it went back to a newcomer after `REPLACE`. A real show is unlikely to meet this.

## 2027-01-08, at d9e5893

A second look at the same code, where the review above didn't go. One more bug was found. No unsafe plan, wrong sheet, panic or lost change was seen.

### What was tried, on the built server
- Evenings where some come back while others stay out: 800 generated ones, checking whether each recast duty could go back at no cost.
- About 1,500 `GIVE`s with no other ruling, on shows of 40 scenes. Each that `WHO` showed as free was accepted, and none was blamed on an earlier `GIVE`.
- 70 performers' connections, and one that never reads, while three captains publish and mark absences at once. After each of 300 rounds, every screen had the latest sheet.
- A full book with 32-letter names, 500-byte notes and 100 pairs for each lift, then 12 `REPLACE`s, a kill and a restart. The slowest command took 0.5 s, and the restart 1.6 s.
- A write that fails at a file size limit, a data folder that's moved, swapped or deleted while in use, one reached through a link, and `REPLACE` on data from before moments.
- Malformed token lists, huge numbers, emoji and Persian in a title, a line left unfinished, and a shutdown with performers signed in.

### Bug 1: while someone else is out, a dancer who's in doesn't get their own duty back
Load the demo into an empty server, and send this with README.md's `console`. It's README.md's toast, with Sam also knowing Eli's solo. Dev is out, and Eli is marked out and then comes back.

    console <<END
    LOGIN replace-this-token-1
    MOMENT LINE toast tavern 6:10-6:15 essential dev Raise the mug
    KNOWS eli DUTY toast
    KNOWS sam DUTY hornpipe-1
    OUT dev
    PROPOSE
    CUT hornpipe-2
    CUT table-toss
    OUT eli
    PROPOSE
    IN eli
    PROPOSE
    REVIEW tavern
    PUBLISH 5
    SHEET eli
    QUIT
    END

**The right answer.** Eli does the solo, `hornpipe-1`, and says the toast from it. That was proposal 3, which had the same absences and rulings. NOTES.md says that a proposal keeps its covers where it can, "but gives duties back to their usual performers when that's possible". It lets a performer who's in lose a duty "when that frees them to cover another", and Eli covers nothing.

**What it did.** Proposal 5 is `ready`, with `hornpipe-1: eli -> sam` and `toast: dev -> sam`, and no "not every reshuffle was tried". Eli has nothing to do in the tavern, and is told:

    SKIP    5:40-7:30 entrance hornpipe-1 (tavern): it goes to sam

Another `PROPOSE` changes nothing. `GIVE hornpipe-1 eli` puts both duties right, and costs nothing. The plan is safe, but the wrong dancer does the solo.

It shows in other ways too:
- **After `UNDO`.** In place of the four lines from `OUT eli`, send `GIVE toast sam` and `UNDO toast`. Sam keeps Eli's solo.
- **Without moments.** Ana, Bex and Cleo each have one entrance at the same time, and only Bex's is optional. Sam knows all three tracks, and Bex knows Ana's. After `OUT ana cleo`, `PROPOSE`, `IN cleo` and `PROPOSE`, Bex does Ana's and Sam does Bex's. With just `OUT ana`, Sam does Ana's and Bex's track is as usual.

Unlike the first review's bug, it's common, and happens in tiny shows with every crossing timed. Generated shows had eight dancers, eight scenes and one or two swings. With three out and then one back, 115 of 400 had a duty that could go back to its performer with nothing left open and nobody else losing their own. With two out and nobody coming back, 11 of 400 did.

### Gaps, for the owner to decide
Each was tried. The seven above weren't tried again.
1. **A cut can outlast the absences that caused it.** In the show without moments above, send `OUT ana cleo`, `PROPOSE`, `CUT` of Bex's entrance, `IN ana cleo` and `PROPOSE`. With nobody out, it's `ready` with `1 cut`, and Bex is told to `SKIP`. NOTES.md has `IN` withdraw only the rulings on that performer's own duties.
2. **`UNDO` of a `GIVE` doesn't bring back the earlier plan.** In the demo with Ana, Bex and Dev out, `GIVE fishwife-1 cleo` leaves Cleo's own `fishwife-3` as `TO CUT`. After `UNDO fishwife-1` it's still so, since covers are kept. A captain can't try a `GIVE` just to see what it costs.
3. **An unfinished line closes a signed-in connection after a minute, with no message.** A performer's client that sent one space and no newline was dropped, and missed the next `HOLD`. A captain's is dropped too. NOTES.md gives that minute only for `LOGIN`. Clients that send whole lines aren't affected.
4. **A token with a space in it can never sign in.** With `CAPTAIN_TOKENS='kim:correct horse battery staple'` the server starts, and `LOGIN` with that token gets `ERR denied begin with LOGIN token`.
