# Tonight's Split Stage Tracks

This is a console for the dance captain of a musical, who has to rebuild the show when dancers are out. You tell it who is missing, and it shares their work among those who know it and can get there in time. You review that scene by scene, approve any cuts and publish. Everyone whose show changes is then sent a sheet of their own changes.

It runs as a TCP server, and you talk to it a line at a time, with a client such as `curl` or `nc`.

## The words that it uses

- A **duty** is one thing to be done on stage: an entrance, a line, a prop move or a lift. It has a time, a costume and a place to go on and come off, and it's either *essential* or *optional*. Its *cast* is the person who does it, or the pair if it's a lift.
- A **moment** is a line, a prop move or a lift inside a number. It's a duty with no costume or places, since whoever does it is already on stage.
- A **track** is all of the duties that one performer usually does. A *spare*, or swing, has no track. Someone who does another's duty is its *cover*.
- The **book** holds what stays the same from night to night: the duties, who knows them, which pairs are cleared for each lift, and how long it takes to change and to cross backstage.
- A **proposal** is the console's numbered plan of who does each duty tonight.
- A **ruling** is your own decision about a duty, which every proposal has to obey. `GIVE` insists on a cast, and `CUT` approves leaving an optional duty out.
- A **sheet** tells one performer how their show differs from usual.

## Running an evening

You can type this whole example into one terminal, from the top of this project. It uses a demo show with six dancers and one swing, Sam.

### Start the server

This starts it in the background, on an empty folder. Kim is the captain, and Finn is one of the dancers. The server logs a few notes about its new folder and backups, and then says that it's listening.

```sh
stet build
captain=replace-this-token-1 finn=replace-this-token-2
CAPTAIN_TOKENS=kim:$captain CAST_TOKENS=finn:$finn DATA=$(mktemp -d) tmp/main --listen 127.0.0.1:7400 &
server=$!
sleep 2
console() { { echo "LOGIN $1"; cat; echo QUIT; } | curl -sN telnet://127.0.0.1:7400; }
```

The `console` function signs in with a token, sends its input and prints the replies. Use it to load the demo's book, in which every line is answered with `OK`.

```sh
console $captain < demo/harbor-lights.txt | uniq
```
```text
OK captain kim
OK
```

### Mark the absences, and review the proposal

Begin the night, say who is out, and ask for a proposal. Then look at any scene in detail.

```sh
console $captain <<END
NIGHT friday
OUT ana bex dev
PROPOSE
REVIEW ball
END
```
```text
OK captain kim
OK out: nobody
OK out: ana, bex, dev
  quay (Morning on the Quay): 3 as usual, 2 recast, 1 TO CUT
  tavern (The Rusty Anchor): 2 as usual, 3 recast, 2 TO CUT
  ball (The Admiral's Ball): 2 as usual, 2 recast
OK proposal 1: 3 TO CUT
  as usual  10:00-12:00 entrance waltz-1: cleo
  as usual  10:00-12:00 entrance waltz-2: eli
  recast    11:00-11:30 prop lanterns: bex -> sam
              sam: after last-call, change sailor to formal and cross right to bridge (takes 1:40 of 2:50)
  recast    12:05-12:25 lift swan: finn lifting ana -> eli lifting cleo
OK proposal 1: 3 TO CUT
```

A duty is `recast` if it goes to someone else, and the line under it gives any change or crossing that's new tonight. A duty that nobody can do is *open*. It's shown as `TO CUT` if it's optional, and as `UNCOVERED` if it's essential. `WHO duty` lists everyone who knows it, and what's in their way.

### Make your rulings, and publish

Nothing can be published until every open duty is settled. Here there are three to cut, which `REVIEW quay` and `REVIEW tavern` would show. Each ruling makes a new proposal, and `PUBLISH` names the one that you last saw.

```sh
console $captain <<END
CUT fishwife-2
CUT hornpipe-2
CUT table-toss
PUBLISH 4
END
```
```text
OK captain kim
  cut       0:00-2:00 entrance fishwife-2: bex
OK proposal 2: 2 TO CUT
  cut       5:40-7:30 entrance hornpipe-2: dev
OK proposal 3: 1 TO CUT
  cut       7:35-7:50 lift table-toss: dev lifting bex
OK proposal 4: ready
OK published: 4, with sheets for cleo, eli, finn, sam
```

You can also `CUT` an optional duty that's covered, or `GIVE` a duty to the cast that you want. `UNDO` withdraws either ruling.

It's safe to try a cast, just to see what it costs. If you `GIVE` a duty that had no ruling, and your very next change is its `UNDO`, every duty is cast as it was before. You may look things up, have a command refused or restart the server in between. Any other command from any captain ends that chance, even `PROPOSE`, `PUBLISH` or one that changes nothing, and `UNDO` then works from the latest proposal.

### Read the sheets

A performer is sent their sheet when they sign in, and again whenever it changes. Here is Finn's.

```sh
console $finn < /dev/null
```
```text
  COVER   2:10-2:30 prop gangplank (quay) for dev, right to right in sailor: Set it on the blue spikes
  SKIP    12:05-12:25 lift swan (ball): it goes to eli lifting cleo
OK finn, friday: plan 4
```

If the book or the absences change after that, every sheet is marked `HOLD` until you propose and publish again. A new proposal alone changes no sheet. So if you `UNDO` a cut that was published, the cast keep to the cut until the next `PUBLISH`.

When someone comes back, send `IN` and propose again. `IN` withdraws the rulings on their own duties. It also withdraws each *forced* cut whose usual cast are then all in. A cut is forced if its duty was `TO CUT` when you approved it, and if there's still no cover, it's `TO CUT` again. Any other cut was your own choice, and someone else's return leaves it alone.

### Keep the book up to date

To put a line, a prop move or a lift inside a number, enter the number as an entrance for each dancer, and then add its moments. This gives Dev a toast in the hornpipe, which Eli also knows. The next night Dev is out and his spot is cut, so Eli says the line from the solo.

```sh
console $captain <<END
MOMENT LINE toast tavern 6:10-6:15 essential dev Raise the mug
KNOWS eli DUTY toast
NIGHT saturday
OUT dev
PROPOSE
CUT hornpipe-2
CUT table-toss
PUBLISH 7
SHEET eli
END
```
```text
OK captain kim
OK
OK
OK out: nobody
OK out: dev
  quay (Morning on the Quay): 5 as usual, 1 recast
  tavern (The Rusty Anchor): 4 as usual, 3 recast, 1 TO CUT
  ball (The Admiral's Ball): 4 as usual
OK proposal 5: 1 TO CUT
  cut       5:40-7:30 entrance hornpipe-2: dev
OK proposal 6: 1 TO CUT
  cut       7:35-7:50 lift table-toss: dev lifting bex
OK proposal 7: ready
OK published: 7, with sheets for bex, eli, sam
  COVER   6:10-6:15 line toast (tavern) for dev, during hornpipe-1: Raise the mug
OK eli, saturday: plan 7
```

When someone leaves, `REPLACE` gives their whole track to a newcomer, who is in tonight. Those who covered the track still do. The rulings on its duties are withdrawn, and so is anything that was given to the leaver.

**The newcomer isn't cleared for any lift,** and doesn't know what the leaver covered for others. Until you send `CLEAR`, their lifts go to another pair or are left open. Here Hal takes over from Finn, who lifted Ana and covered the gangplank.

```sh
console $captain <<END
REPLACE finn hal
CLEAR swan hal ana
KNOWS hal DUTY gangplank
PROPOSE
END
```
```text
OK captain kim
OK
OK
OK
  quay (Morning on the Quay): 5 as usual, 1 recast
  tavern (The Rusty Anchor): 4 as usual, 2 recast, 2 cut
  ball (The Admiral's Ball): 4 as usual
OK proposal 8: ready
```

That's the end of the example, so stop the server.

```sh
kill $server
```

## Setting it up for a company

`CAPTAIN_TOKENS` and `CAST_TOKENS` are comma-separated lists of `name:token`, and the second is optional. Use random tokens of 16 bytes or more. Everything is saved in the folder that `DATA` names, or else in `data`.

- **A token can't have a space.** The server starts, but that token never signs in.
- **Connections aren't encrypted,** so use a network that you trust, or a tunnel.
- **Anyone who holds a token, even a performer's, can fill the server** with connections and keep a captain out. If that happens, remove their token and restart.
- **When someone leaves, remove their token and restart,** and add one for any newcomer. Until then, the old token can read the sheet of anyone who later has that name, even on a connection that was already open.
- **Back up the data before you upgrade.** This program opens what older ones saved, but they may not open what it saves.

## What the planner does, and where it falls short

The planner starts from the last proposal, and keeps its covers where it can. It doesn't promise the fewest cuts overall.

It gives a moment only to someone who is *on*, which means that tonight they have one entrance, in the same scene, that lasts for the whole of it. If nobody who's on can do it, a proposal or a `GIVE` may bring someone on, by giving them an entrance that they know. Someone who does their own moment from an entrance that isn't usually theirs gets a `KEEP` line on their sheet.

It gives a duty back to its usual cast whenever what's in their way can be handed to people who are then free for it. That includes the covers that they're doing, the moments that were done from an entrance that changes hands, and anything that the duty's cover could no longer cross to. Doing so never leaves a duty newly open, breaks a ruling or costs anyone a duty of their own.

- **The planner can give up on a duty,** even in a show of a few hundred. `REVIEW scene` then marks that duty's line with "not every reshuffle was tried", though the summary doesn't say so. Another `PROPOSE` may cover more, so try that, and then `WHO` and `GIVE`, before you cut.
- **A duty may not go back if that takes a longer reshuffle,** such as one where someone has to give up a second cover to take the first, or has to be brought on in another performer's entrance to get a moment back. `GIVE` searches for those.
- **A dancer can also stay off their own entrance** while its cover does a moment from it, if that cover would need another entrance to keep the moment. `GIVE` finds the way.

## The commands

A request is one line, and the first is `LOGIN token`. A reply is any number of indented lines, and then `OK …` or `ERR code reason`. Blank lines and those that begin with `#` get no reply. A refused command changes nothing. After `ERR down`, the reason says whether it may have been saved.

A performer can send only `SHEET` and `QUIT`. The commands below are a captain's.

**A mistyped `NIGHT` can't be taken back.** Any new name clears the absences, the rulings and the published sheets at once.

| Each performance | |
|-|-|
| `NIGHT name` | Begins a performance, and clears the last one's absences, rulings and sheets |
| `OUT performer...`, `IN performer...` | Marks absences and returns |
| `PROPOSE` | Makes a numbered proposal. It's needed again after any change to the absences or the book |
| `REVIEW`, `REVIEW scene` | Sums up each scene, or shows one's duties with their new changes and crossings, and the entrance that each moment is done from |
| `WHO duty` | Lists who could do it, and what's in their way |
| `GIVE duty performer`, `GIVE lift base flyer` | Insists on a cast, and proposes again around it |
| `CUT duty` | Approves cutting an optional duty, and proposes again |
| `UNDO duty` | Withdraws a `GIVE` or a `CUT`, and proposes again |
| `PUBLISH number` | Publishes that proposal, if it's still the latest and is ready |
| `SHEET performer`, `STATUS` | Shows someone's sheet, or the absences and the latest proposal and publication |
| `HELP`, `QUIT` | Lists the commands, or closes the connection |

| The show book | |
|-|-|
| `PERFORMER name`, `PLACE name`, `SCENE name [title]` | Declares a name |
| `CROSSING place place time` | How long it takes backstage, either way. Send it again at a new venue |
| `COSTUME name time-on time-off` | How long it takes to put on and to take off |
| `ENTRANCE name scene start-end need part [note]`, and likewise `LINE` and `PROP` | Adds a duty. The need is `essential` or `optional`, and the part is `performer costume from-place to-place` |
| `LIFT name scene start-end need part part [note]` | The base's part, and then the flyer's |
| `MOMENT LINE name scene start-end need performer [note]`, and likewise `MOMENT PROP` | Adds a moment, which every other command takes as a duty |
| `MOMENT LIFT name scene start-end need base flyer [note]` | Both have to be on for it |
| `KNOWS performer TRACK name`, `KNOWS performer DUTY name` | `FORGETS` takes either back |
| `CLEAR lift base flyer` | Even the usual pair needs this. `UNCLEAR` takes it back |
| `RETIME duty start-end`, `DROP DUTY name`, `DROP PERFORMER name` | A performer can be dropped once they have no duties |
| `REPLACE leaver newcomer` | Hands a track to a new name, and drops the leaver. Lifts need a new `CLEAR` |
| `CAST`, `TRACK performer` | Lists the company, or one usual track |

Times are `m:ss`, and a duty's are counted from the curtain's rise. A name is up to 32 letters, digits and hyphens, in either case. The book holds 100 performers, 50 places, 1,000 costumes, 200 scenes, 2,000 duties including moments, and 100 pairs for each lift. At that size, the slowest command took under a second.

## What's proved

The compiler proves the rules below for every book and every series of commands. They're about commands as the console has read them, and the book as it's saved. Reading what you type, and entering the right times, costumes and crossings from it, are only tested.

### Every plan is safe

The planner itself isn't proved. Its answer is **checked at run time, on every proposal and again on publishing**, and an unsafe one stops the command with nothing saved. It's proved that the check sees every duty in the book, and that it passes exactly the plans in which all of these hold:

- Nobody is in two places at once, or has two moments at once.
- Whoever has a moment is on for it.
- Everyone has time to change costume and cross between one duty and their next, leaving out moments.
- A lift goes only to a pair who are cleared for it, that way round, and any other duty only to someone who knows it.
- Everyone who's cast is in the company, and isn't out.

A pair is cleared only by a `CLEAR` that names them and that lift, and `UNCLEAR` ends that. A performer is out from their `OUT` until their `IN`, the next night or their leaving the company.

### Only a settled plan is published

- `PUBLISH` is accepted exactly when it names the latest proposal, the book and the absences haven't changed since, and every duty is either covered or is an optional one that you've cut.
- A proposal's number never stands for two plans.
- Only a `CUT` that names a duty approves its cut, and the approval doesn't outlast the night or the duty.
- `PROPOSE` is never refused. Nor is `CUT` of an optional duty, while the proposal is up to date.

### The sheets match the plan

- Publishing saves the sheets of the plan that was checked. Only those who are in the company and in tonight have one.
- A sheet has a line for each duty that its performer gains or loses, each new partner, each moment that they do from a new entrance, and each new change or crossing. It has no other lines.
- Sheets that aren't on hold always stand for a plan that's safe for today's book and absences, and that covers every essential duty.
- Any change to the book or the absences withdraws the proposal, and puts the sheets on hold or clears them. Only `PUBLISH` lifts a hold.

### The show goes back when it should

- With nobody out and no rulings, every new proposal is the usual show, if that's safe.
- A cut is forced exactly when its duty was open as you approved it, and it never changes its kind.
- When `IN` brings someone back, it withdraws the rulings on their duties, and the forced cuts whose usual cast are all in. It changes no other ruling, so a cut that you chose outlasts the return of anyone who isn't in that duty.
- If you `GIVE` a duty that had no ruling, and the next command is its `UNDO`, the proposal from before comes back. The first of these rules comes first, if it calls for the usual show.

### Replacing someone loses nothing

- `REPLACE` is accepted exactly when the leaver is in the company and the newcomer isn't.
- The newcomer has each of the leaver's parts, just as it was written. No duty is lost or added, and everyone else's track keeps the same duties.
- Whoever knew the leaver's track knows the newcomer's, and the rest of the company keep all else that they knew. Nobody gains a clearance, and only the leaver's are lost.
- Nothing in the book still names the leaver as a performer.
- The rulings on the track and whatever was given to the leaver are withdrawn, and no others are.

### Only a captain changes anything, and sheets are private

- Nothing is saved except by a command from someone who signed in with a captain's token.
- A command isn't answered with `OK` unless the store has said that it's saved, and no reply is held back while a later command is being saved.
- A performer is sent only a refusal, or the sheet for the name on their token. That names the people whom they cover, partner or hand a duty to, but it shows nothing else of other sheets, absences, the proposal or the book. The proof leaves out how long a reply takes, and the two notices that the server is full or a line is too long.

### What the proofs assume

They take the libraries' word for storing rows and matching tokens. They assume that the data began empty and was changed only by this program's commands, and that isn't checked at startup. "Accepted" and "never refused" are about the console's own rules, so a command can still fail with the disk, or be stopped by a bug in the planner.

## What's only tested

- **The planner** is tested to find cover when there is some, to obey each ruling, and to give duties back without harm while others are out or there are rulings. On small shows it's compared with every possible plan, with and without rulings and moments.
- **The words on a sheet** are tested, including each line's times, costume, places, partner and entrance, the order of the lines, and printing them. On random evenings, tests compare each sheet with a plain version, and rebuild the show from the sheets' words. They also check that a sheet or a hold reaches a performer's screen.
- **Commands** are tested for how they're read, when `GIVE` and `UNDO` are accepted, what a later `UNDO` does, and what the reviews say. So are the book's limits and its edits other than `REPLACE`. For `REPLACE`, tests check which refusal it gives, that the newcomer is in, and that the leaver's sheet is gone.
- **Connections** are tested for how tokens are read, and for how long one may be silent or leave a line unfinished. Tests also check that strangers can't keep a captain out, and that only wrong tokens count against an address.
- **Saving** is tested with several consoles acting at once, with crashes and power failures, and with data from before there were moments or forced cuts.

To check all of this, run `stet prove --thorough` and then `stet test --thorough --scripts`. AGENTS.md says where things are in the code, and NOTES.md has the smaller rules that this page leaves out.
