# Tonight's Split Stage Tracks

A TCP console for a musical's dance captain. Mark who's out, and it divides their entrances, lines, prop moves and lifts among those who know them and can get there in time. Review that scene by scene, approve the cuts and publish, and everyone affected gets a sheet of their own changes.

## Try it

    stet build
    export CAPTAIN_TOKENS=kim:replace-this-token-1 CAST_TOKENS=finn:replace-this-token-2
    tmp/main --listen 127.0.0.1:7400

Each setting is a comma-separated list of `name:token`, and `CAST_TOKENS` is optional. Use random tokens of 16 bytes or more, and when someone leaves, remove theirs and restart. Everything is saved in the folder that `DATA` names, or in `data`. Connections aren't encrypted, so use a network that you trust, or a tunnel.

**Anyone who holds a token, even a performer's, can fill the server** with connections and keep a captain out. If that happens, remove their token and restart.

Any line client will do, such as `nc` or `curl`. This loads the demo show, with three dancers out and one swing:

    console() { curl -sN telnet://127.0.0.1:7400; }
    { echo LOGIN replace-this-token-1; cat demo/harbor-lights.txt; echo QUIT; } | console

    console <<END
    LOGIN replace-this-token-1
    NIGHT friday
    OUT ana bex dev
    PROPOSE
    REVIEW ball
    CUT fishwife-2
    CUT hornpipe-2
    CUT table-toss
    PUBLISH 4
    QUIT
    END

    printf 'LOGIN replace-this-token-2\nQUIT\n' | console

The captain's review of the ball is:

      as usual  10:00-12:00 entrance waltz-1: cleo
      as usual  10:00-12:00 entrance waltz-2: eli
      recast    11:00-11:30 prop lanterns: bex -> sam
                  sam: after last-call, change sailor to formal and cross right to bridge (takes 1:40 of 2:50)
      recast    12:05-12:25 lift swan: finn lifting ana -> eli lifting cleo
    OK proposal 1: 3 TO CUT

And Finn's sheet is:

      COVER   2:10-2:30 prop gangplank (quay) for dev, right to right in sailor: Set it on the blue spikes
      SKIP    12:05-12:25 lift swan (ball): it goes to eli lifting cleo
    OK finn, friday: plan 4

## Moments

A line, a prop move or a lift inside a number is a *moment*. Enter the number whole, as an entrance for each dancer, and then add its moments. They have no costume or places, since whoever does one is already on. This gives Dev a toast in the hornpipe, which Eli also knows:

    console <<END
    LOGIN replace-this-token-1
    MOMENT LINE toast tavern 6:10-6:15 essential dev Raise the mug
    KNOWS eli DUTY toast
    NIGHT saturday
    OUT dev
    PROPOSE
    CUT hornpipe-2
    CUT table-toss
    PUBLISH 7
    SHEET eli
    QUIT
    END

Dev's spot is cut, so Eli picks up the line from their own:

      COVER   6:10-6:15 line toast (tavern) for dev, during hornpipe-1: Raise the mug

Someone is *on* for a moment if tonight they have one entrance, in the same scene, that lasts for the whole of it. If nobody who's on can do it, a proposal may bring someone on by giving them an entrance that they know, and `GIVE` does the same. Someone who does their own moment from an entrance that isn't usually theirs gets a `KEEP` line on their sheet.

## When someone comes back

`IN` withdraws each `GIVE` and `CUT` of their own duties. It also withdraws each *forced* cut whose usual cast are then all in. That's one whose duty was `TO CUT` when you approved it, and if it still can't be covered, it's `TO CUT` again. A cut of a duty that was covered is your own choice, and someone else's return leaves it alone.

In every proposal, a duty goes to its usual cast if they can do it once whatever is in the way has been handed to people who are then free for it. That means the covers that they're doing, the moments that were done from an entrance that changes hands, and anything that the duty's cover could no longer cross to. It never leaves a duty newly open, breaks a ruling or costs anyone a duty of their own, and other covers stay where they can.

**Longer reshuffles may not be found,** such as one where someone has to give up a second cover to take the first, or has to be brought on in another performer's entrance to get a moment back. `GIVE` searches for those.

## Trying a cast

If you `GIVE` a duty that had no ruling, and your next change is its `UNDO`, the new proposal casts every duty as it was before. Looking things up, a refused command or a restart may come in between. After any other command, from any captain, `UNDO` proposes from the latest plan. That includes `PROPOSE` and `PUBLISH`.

## When someone leaves

`REPLACE` hands their whole track to a newcomer. Whoever covered it still does, and the newcomer is in tonight. Each `GIVE` and `CUT` of its duties is withdrawn, and so is anything that was given to the leaver.

**The newcomer isn't cleared for any lift,** and doesn't know what the leaver covered for others. Until you send `CLEAR`, their lifts go to another pair or are left open. Here Hal takes over from Finn, who lifted Ana and covered the gangplank:

    console <<END
    LOGIN replace-this-token-1
    REPLACE finn hal
    CLEAR swan hal ana
    KNOWS hal DUTY gangplank
    PROPOSE
    QUIT
    END

Then remove the leaver's token, add one for the newcomer, and restart.

## The protocol

A request is one line, and the first is `LOGIN token`. A reply is any number of indented lines, and then `OK …` or `ERR code reason`. Blank lines and those that begin with `#` get no reply. A refused command changes nothing. After `ERR down`, the reason says whether it may have been saved.

A performer is sent their sheet on signing in, and again whenever it changes. They can send only `SHEET` and `QUIT`. The commands below are a captain's.

| Each performance | |
|-|-|
| `NIGHT name` | Begins a performance, and clears the last one's absences, decisions and sheets |
| `OUT performer...`, `IN performer...` | Marks absences and returns |
| `PROPOSE` | Makes a numbered proposal. It's needed again after any change to the absences or the book |
| `REVIEW`, `REVIEW scene` | Sums up each scene, or shows one's duties with their new changes and crossings, and the entrance that each moment is done from |
| `WHO duty` | Lists who could do it, and what's in their way |
| `GIVE duty performer`, `GIVE lift base flyer` | Insists on a cast, and proposes again around it |
| `CUT duty` | Approves cutting an optional duty, and proposes again |
| `UNDO duty` | Withdraws a `GIVE` or a `CUT`, and proposes again |
| `PUBLISH number` | Publishes that proposal, if it's still the latest and is ready |
| `SHEET performer`, `STATUS`, `HELP`, `QUIT` | |

| The show book | |
|-|-|
| `PERFORMER name`, `PLACE name`, `SCENE name [title]` | Declares a name |
| `CROSSING place place time` | How long it takes backstage, either way. Send it again at a new venue |
| `COSTUME name time-on time-off` | How long it takes to put on and to take off |
| `ENTRANCE name scene start-end need part [note]`, and likewise `LINE` and `PROP` | Adds a duty. The need is `essential` or `optional`, and the part is `performer costume from-place to-place` |
| `LIFT name scene start-end need part part [note]` | The base's part, and then the flyer's |
| `MOMENT LINE name scene start-end need performer [note]`, and likewise `MOMENT PROP` | Adds a moment, which every other command takes as a duty |
| `MOMENT LIFT name scene start-end need base flyer [note]` | Both have to be on for it |
| `KNOWS performer TRACK name`, `KNOWS performer DUTY name` | `FORGETS` takes either back |
| `CLEAR lift base flyer` | Even the usual pair needs this. `UNCLEAR` takes it back |
| `RETIME duty start-end`, `DROP DUTY name`, `DROP PERFORMER name` | A performer can be dropped once they have no duties |
| `REPLACE leaver newcomer` | Hands a track to a new name, and drops the leaver. Lifts need a new `CLEAR` |
| `CAST`, `TRACK performer` | Lists the company, or one usual track |

Times are `m:ss`, and a duty's are counted from the curtain's rise. A name is up to 32 letters, digits and hyphens, in either case. The book holds 100 performers, 50 places, 1,000 costumes, 200 scenes, 2,000 duties including moments, and 100 pairs for each lift. At that size, the slowest command took under a second.

## What's proved

These rules are about commands as the console has read them, and the book as it's saved. Reading what you type, and entering the right times, costumes and crossings from it, are only tested.

**Safe plans** (src/safety.stet). The planner itself isn't proved. Its answer is **checked at run time, on every proposal and again on publishing**, and an unsafe one stops the command with nothing saved. It's proved that the check sees every duty in the book, and passes a plan if and only if:
- nobody has two duties that overlap, except a moment and the entrance that it's inside, so nobody has two moments at once
- whoever has a moment has one entrance, in the same scene, that lasts for the whole of it
- between each of a performer's duties and their next, leaving out moments, there's time to change costume and to cross
- each lift that's cast has a pair who are cleared for it, that way round
- every other duty that's cast goes to someone who knows it
- everyone who's cast is in the company, and isn't out.

**Publishing** (src/commands.stet, src/night.stet).
- `PUBLISH` is accepted if and only if it names the latest proposal, the book and the absences haven't changed since, every essential duty is covered, and every optional one is covered or approved as a cut. A proposal's number never stands for two plans.
- Only a line that says `CUT` and names the duty approves a cut. The approval doesn't outlast the night or the duty.
- `PROPOSE` is never refused, and nor is `CUT` of an optional duty while the proposal is up to date.
- A performer is out from their `OUT` until their `IN` or the next night, or until they're dropped or replaced.
- A pair is cleared for a lift only by a `CLEAR` that names them and that lift, and `UNCLEAR` ends that.

**Putting the show back** (src/commands.stet, src/night.stet).
- With nobody out and no rulings, if the usual show is safe, every new proposal is the usual show.
- A cut is forced if and only if its duty was open in the proposal when it was approved, and it never changes its kind.
- `IN` withdraws the rulings on the duties of those who were out, and if any were, each forced cut whose usual cast are then all in. It changes no other ruling, so a cut that you chose outlasts the return of anyone who isn't in that duty.
- If the command after a `GIVE` of a duty with no ruling is its `UNDO`, that brings back the proposal from before the `GIVE`, unless the first of these rules calls for the usual show. That `UNDO` works from the latest plan at other times is only tested.

**Replacing someone** (src/book.stet, src/commands.stet, src/state.stet).
- `REPLACE` is accepted if and only if the leaver is in the company and the newcomer isn't.
- No duty is lost or added, everyone else's usual track keeps the same duties, and the leaver is no longer in the company, a usual cast, a cleared pair, or any list of who knows what.
- The newcomer has each of the leaver's parts, with all else about it as it was written. Whoever knew the leaver's track knows the newcomer's, and the rest of the company keep all else that they knew. Nobody gains a clearance, and only the leaver's are lost.
- It withdraws each `GIVE` and `CUT` of the track's duties, and whatever was given to the leaver, and no other ruling.

**Sheets** (src/sheets.stet, src/state.stet).
- Publishing saves the sheets of the plan that was checked. Everyone in the company who's in gets a line for each duty that they gain or lose, each new partner, each moment that they do from an entrance that isn't usually theirs, and each change or crossing that's new tonight, and no other lines. Nobody else has a sheet. That each line gives the right times, costume, places, partner and entrance is only tested.
- After every command, sheets that aren't on hold are still those of a plan that's safe for today's book and absences, and covers every essential duty.
- Any change to the book or the absences withdraws the proposal, and puts the sheets on hold or clears them. Only `PUBLISH` lifts a hold. That the hold or the new sheet then reaches a performer's screen is only tested.

**Connections** (src/talk.stet, src/sign_in.stet, src/main.stet).
- Nothing is saved except by a command, on a connection that signed in with a token from the captains' list. A command isn't answered with `OK` unless the store has said that it's saved, and no reply is held back while a later command is being saved.
- A performer is sent only their own sheet, or a refusal. Their own is the one for the name on their token, even if a newcomer has since taken that name. It names the people that they cover, partner or hand a duty to, but shows nothing else of other sheets, absences, the proposal or the book. The proof leaves out how long a reply takes, and the two notices that the server is full or a line is too long.

The proofs take the libraries' word for storing rows and matching tokens. "Accepted" and "never refused" are about the console's own rules: a command can still fail with the disk, or by a panic, as it would if the planner had a bug. The proofs assume that the data began empty and was changed only by this program's commands. Saved data isn't checked against these rules at startup.

## What's only tested

- **That the planner finds cover when there is some, and obeys each `GIVE` and `CUT`.** On small shows it's compared with every possible plan, with and without those rulings, and with and without moments. On large ones its effort is limited, and where it gave up, `REVIEW` says "not every reshuffle was tried", so try `WHO` and `GIVE`. It doesn't promise the fewest cuts overall.
- **That a duty goes back to its usual cast while others are out or there are rulings,** and that this harms nobody. On small shows that's also compared with every possible plan. Its effort is limited too, and a recast duty that it gave up on is marked in the same way.
- **What a sheet's lines say, their order, and printing them.** On random evenings, tests compare each sheet with a plain version, and rebuild the show from the sheets' words.
- That a performer is sent their sheet on signing in, and again when it changes.
- How long a connection may be silent, or leave a line unfinished.
- That strangers can't keep a captain out, and that only wrong tokens count against an address.
- Reading the tokens, when `GIVE` and `UNDO` are accepted, and the captain's reviews.
- Which refusal `REPLACE` gives, that the newcomer is in, and that the leaver's sheet is gone.
- Reading commands, the book's edits other than `REPLACE`, and the book's limits.
- That several consoles can act at once, and that a confirmed change survives a crash or a power failure.
- That data from before there were moments or forced cuts still opens. Back it up first, since the older program can't read what this one saves.
