# Reviews

## 2027-01-08, at 38852ad

One bug was found. No unsafe plan, wrong sheet, panic or lost change was seen.

### What was tried, on the built server
- About 5,000 random evenings on small shows, with moments, `GIVE`, `CUT`, `UNDO`, `RETIME` and `REPLACE`. A separate model checked each proposal for safety and for missed cover, each `GIVE`'s answer, `WHO`, and every sheet of 11,000 publications.
- Tens of thousands of generated shows of up to about 1,400 duties, taking performers out and bringing them back.
- Five shapes of a full book, including 2,000 lifts with about 100 pairs each. The slowest command took 0.3 s, and the server reached 130 MB.
- Odd text and times, half a line, a stranger, a performer who sends a captain's commands, 300 connections on one token, and the demo sent twice.
- Killing the server while two captains replace and publish, a second server on the same folder, and a data file cut short.

### Bug 1: with nobody out and no rulings, the show can stay recast, and nothing says so
Send this to an empty server, with README.md's `console`. It has three dancers, a swing and 64 entrances, and there's no way to cross backstage.

    { echo LOGIN replace-this-token-1
      for p in ana bex cleo sam; do echo PERFORMER $p; done
      for p in ana bex cleo sam; do for t in ana bex cleo; do echo KNOWS $p TRACK $t; done; done
      printf '%s\n' 'PLACE left' 'PLACE right' 'PLACE bridge' 'COSTUME c 0:10 0:10' 'SCENE s'
      for i in $(seq 0 15); do m=$((4 * i))
        echo ENTRANCE ana$i-0 s $((m+2)):15-$((m+3)):45 optional ana c bridge bridge
        echo ENTRANCE bex$i-1 s $m:30-$((m+1)):00 essential bex c right left
        echo ENTRANCE bex$i-2 s $((m+2)):30-$((m+3)):15 optional bex c left right
        echo ENTRANCE cleo$i-3 s $((m+1)):45-$((m+2)):00 essential cleo c bridge bridge
      done
      printf '%s\n' PROPOSE 'GIVE ana0-0 bex' 'UNDO ana0-0' PROPOSE 'REVIEW s' 'PUBLISH 4' QUIT
    } | console

**The right answer.** Proposal 4 is `s: 64 as usual`, as proposal 1 was, and nobody gets a sheet. NOTES.md says that a proposal "gives duties back to their usual performers when that's possible". If the search gave up, README.md says that `REVIEW` tells the captain so. Its one exception is an entrance with hundreds of moments, and this show has none.

**What it did.** After the `UNDO`, Bex still has `ana0-0`. Proposal 4 is `s: 16 as usual, 48 recast` and `ready`, and no line of `REVIEW s` says "not every reshuffle was tried". Publishing gives sheets to Ana, Bex and Sam, and neither Ana nor Bex does any of their own track. More `PROPOSE`s change nothing. `NIGHT` puts it right, but would also wipe any absences and rulings.

It's rare, and was only seen where some crossings aren't timed. It doesn't need a `GIVE`: in a show of 575 duties, `OUT` of three, `PROPOSE`, `IN` of all three and `PROPOSE` left 138 recast, again with no warning.

### Known gaps, for the owner to decide
Each is named in README.md or NOTES.md, and was tried.
1. **The planner gives up on ordinary shows.** Of 400 shows of 134 to 465 duties, with three out, one swing and every crossing timed, 294 had a duty marked "not every reshuffle was tried". In 30, just sending `PROPOSE` again covered more, which README.md doesn't suggest. In other shows, an essential duty was `UNCOVERED` while `WHO` listed someone who was free. The mark is only in a duty's own line, and not in `PROPOSE`'s summary, so a captain may cut what could be covered.
2. **`REPLACE` answers a plain `OK` when it costs the show its lifts.** In the demo, `REPLACE finn hal` and `PROPOSE` is `ready`, with the swan taken from Ana and given to Eli and Cleo. This is NOTES.md's first question.
3. **A mistyped `NIGHT` can't be taken back.** `NIGHT fridya` wipes the absences, the rulings and the published sheets at once.
4. **Anyone with a performer's token can keep the captain out,** by filling the server. The captain gets `ERR down the server is full`.
5. **A leaver's token reads the sheet of a later performer with that name.** After `REPLACE finn hal` and `REPLACE eli finn`, the first Finn's token signs in as the second.
6. **`UNDO` of a published cut puts nothing on hold.** The captain's reply has the duty `as usual` and the proposal `ready`, while the performer's sheet still says `SKIP`, until the next `PUBLISH`.
7. **An entrance with very many moments stays with its cover,** with no warning, after its performer is back. That was seen with 1,999 moments. With 1,000, it went back to a newcomer after `REPLACE`. A real show is unlikely to meet this.
