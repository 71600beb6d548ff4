# Tonight's Split Stage Tracks

A TCP console for a musical's dance captain. Mark who's out, and it divides their entrances, lines, prop moves and lifts among those who know them and can get there in time. Review that scene by scene, approve the cuts and publish, and everyone affected gets a sheet of their own changes.

## Try it

    stet build
    export CAPTAIN_TOKENS=kim:replace-this-token-1 CAST_TOKENS=finn:replace-this-token-2
    tmp/main --listen 127.0.0.1:7400

Each setting is a comma-separated list of `name:token`, and `CAST_TOKENS` is optional. Use random tokens of 16 bytes or more. Everything is saved in the folder that `DATA` names, or in `data`. Connections aren't encrypted, so use a network that you trust, or a tunnel.

Any line client will do, such as `nc` or `curl`. This loads the demo show, with three dancers out and one swing:

    console() { curl -sN telnet://127.0.0.1:7400; }
    { echo LOGIN replace-this-token-1; cat demo/harbor-lights.txt; echo QUIT; } | console

    console <<END
    LOGIN replace-this-token-1
    NIGHT friday
    OUT ana bex dev
    PROPOSE
    REVIEW ball
    CUT fishwife-2
    CUT hornpipe-2
    CUT table-toss
    PUBLISH 4
    QUIT
    END

    printf 'LOGIN replace-this-token-2\nQUIT\n' | console

The captain's review of the ball is:

      as usual  10:00-12:00 entrance waltz-1: cleo
      as usual  10:00-12:00 entrance waltz-2: eli
      recast    11:00-11:30 prop lanterns: bex -> sam
                  sam: after last-call, change sailor to formal and cross right to bridge (takes 1:40 of 2:50)
      recast    12:05-12:25 lift swan: finn lifting ana -> eli lifting cleo
    OK proposal 1: 3 TO CUT

And Finn's sheet is:

      COVER   2:10-2:30 prop gangplank (quay) for dev, right to right in sailor: Set it on the blue spikes
      SKIP    12:05-12:25 lift swan (ball): it goes to eli lifting cleo
    OK finn, friday: plan 4

## The protocol

A request is one line, and the first is `LOGIN token`. A reply is any number of indented lines, and then `OK …` or `ERR code reason`. Blank lines and those that begin with `#` get no reply. A refused command changes nothing. After `ERR down`, the reason says whether it may have been saved.

A performer is sent their sheet on signing in, and again whenever it changes. They can send only `SHEET` and `QUIT`. The commands below are a captain's.

| Each performance | |
|-|-|
| `NIGHT name` | Begins a performance, and clears the last one's absences, decisions and sheets |
| `OUT performer...`, `IN performer...` | Marks absences and returns |
| `PROPOSE` | Makes a numbered proposal. It's needed again after any change to the absences or the book |
| `REVIEW`, `REVIEW scene` | Sums up each scene, or shows one's duties with their new changes and crossings |
| `WHO duty` | Lists who could do it, and what's in their way |
| `GIVE duty performer`, `GIVE lift base flyer` | Insists on a cast, and proposes again around it |
| `CUT duty` | Approves cutting an optional duty, and proposes again |
| `UNDO duty` | Withdraws a `GIVE` or a `CUT`, and proposes again |
| `PUBLISH number` | Publishes that proposal, if it's still the latest and is ready |
| `SHEET performer`, `STATUS`, `HELP`, `QUIT` | |

| The show book | |
|-|-|
| `PERFORMER name`, `PLACE name`, `SCENE name [title]` | Declares a name |
| `CROSSING place place time` | How long it takes backstage, either way. Send it again at a new venue |
| `COSTUME name time-on time-off` | How long it takes to put on and to take off |
| `ENTRANCE name scene start-end need part [note]`, and likewise `LINE` and `PROP` | Adds a duty. The need is `essential` or `optional`, and the part is `performer costume from-place to-place` |
| `LIFT name scene start-end need part part [note]` | The base's part, and then the flyer's |
| `KNOWS performer TRACK name`, `KNOWS performer DUTY name` | `FORGETS` takes either back |
| `CLEAR lift base flyer` | Even the usual pair needs this. `UNCLEAR` takes it back |
| `RETIME duty start-end`, `DROP DUTY name`, `DROP PERFORMER name` | A performer can be dropped once they have no duties |
| `CAST`, `TRACK performer` | Lists the company, or one usual track |

Times are `m:ss`, and a duty's are counted from the curtain's rise. A name is up to 32 letters, digits and hyphens, in either case. The book holds 100 performers, 50 places, 1,000 costumes, 200 scenes, 2,000 duties and 100 pairs for each lift. At that size, the slowest command took under a second.

## What's proved

The planner itself isn't proved. Its answer is **checked on every proposal, and again on publishing**. It's proved that the check passes only plans in which:
- nobody has two duties that overlap
- between each of a performer's duties and their next, there's time to change costume and to cross
- each lift has a pair who are cleared for it, that way round
- every other duty that's cast goes to someone who knows it, and nobody who's out is given anything.

It's also proved that:
- publishing writes sheets only from such a plan, in which every essential duty is covered, and every other is covered or marked as cut
- a connection saves nothing unless sign-in has identified it as a captain's.

## What's only tested

- **That the planner finds cover when there is some.** On small shows it's compared with every possible plan. On large ones its effort is limited, and where it gave up, `REVIEW` says "not every reshuffle was tried", so try `WHO` and `GIVE`. It doesn't promise the fewest cuts overall.
- **That the sheets say what the plan does.** Tests rebuild the evening from their words.
- Parsing, checking tokens, keeping the book and the captain's decisions, and sending sheets or putting them on hold.
- That several consoles can act at once, and that a confirmed change survives a crash or a power failure.
