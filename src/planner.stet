// Proposes who does each duty tonight. It starts from the plan before, covers the open duties from
// the highest rank down, and gives back to their usual casts those that can go back.
import ./attempt { Outcome }
import ./board { Board, Choice, Rank }
import ./handover
import ./reshuffle
import ./show { Cast, Duty, Name, Plan, Show }

// The effort that one pass over the duties may spend.
const effort_per_pass = 4_000_000

// What the captain has decided about a duty, which the planner can't change. A cut is forced if
// the proposal had already left the duty open, and otherwise it's the captain's own choice.
pub type Ruling = give(Cast) | cut | forced_cut

// Who has to do the duty. A cut casts nobody.
pub fn Ruling.cast(self) -> [Name] {
  if self is :give(cast) { cast } else { [] }
}

pub data Split {
  plan: Plan = Plan {},
  gave_up_on: Set<Name> = Set(),  // duties that a longer search might cover, or give back
}

// Keeps as much of the `start` plan as it can.
pub fn propose(
  show: Show,
  absent: Set<Name>,
  start: Plan,
  rulings: Map<Name, Ruling>,
  effort: Int = effort_per_pass,
) -> Split {
  spares = Set.of(show.performers.keys().filter(name => show.is_spare(name)))
  choices = show.duties.map(duty => {
    ruling = rulings.get(duty.name)
    choices_for(show, absent, spares, duty).filter(choice => obeys(ruling, choice.cast))
  })

  ranks = show.duties.map(duty => rank_of(duty, rulings.get(duty.name)))
  var board = Board(show, choices, ranks, start), left_open = List<Int>()

  // Usual casts take their duties before any cover is looked for.
  give_back_by_reshuffles(edit board, effort)
  for rank in reverse Rank.all {
    open = board.duties_where(duty => ranks[duty] == rank and board.chosen[duty] is none)
    left_open.append(run_pass(edit board, open, effort, reshuffle.cover))
  }

  // A later move may have made an earlier one unnecessary.
  give_back_by_reshuffles(edit board, effort)
  left_recast = give_back_by_handovers(edit board, effort)

  gave_up_on = left_open.filter(duty => board.chosen[duty] is none)
    + left_recast.filter(duty => board.chosen[duty] is not none)
  Split { plan: board.plan(), gave_up_on: Set.of(gave_up_on.map(duty => show.duties[duty].name)) }
}

fn obeys(ruling: Ruling?, cast: [Name]) -> Bool { cast == (ruling else return true).cast() }

fn rank_of(duty: Duty, ruling: Ruling?) -> Rank {
  if ruling is some(:give(_)) { return :given }
  if duty.need is :essential { :essential } else { :optional }
}

fn choices_for(show: Show, absent: Set<Name>, spares: Set<Name>, duty: Duty) -> List<Choice> {
  var choices = List<Choice>()
  for cast in take show.casts_for(duty) {
    if not cast.any(name => absent.has(name)) { choices.push(Choice(duty, cast, spares)) }
  }

  choices
}

// Searches for each duty, and returns those that it gave up on. Each gets an even share of the
// effort that's left, so a hopeless one can't starve the rest. `search` returns the effort that it
// didn't spend, and leaves the board as it was unless it finds a way.
fn run_pass(
  edit board: Board,
  duties: [Int],
  effort: Int,
  search: fn(edit Board, Int, Int) -> (Outcome, Int),
) -> List<Int> {
  var effort_left = effort, gave_up_on = List<Int>()
  for done, duty in duties {
    share = effort_left / (duties.size - done)
    (outcome, unused) = search(edit board, duty, share)
    if outcome is :gave_up { gave_up_on.push(duty) }
    effort_left -= share - unused
  }

  gave_up_on
}

// ## Giving duties back
// This takes two searches, since each finds ways that the other can't.
//
// A reshuffle moves any number of duties at once, but only to their usual casts. So it can undo a
// ring in which each performer has the next one's duty, and nobody is free until they all move.
//
// A handover passes what's in the way to other covers, as it must if that belongs to someone who's
// out. But those covers have to be free already. A reshuffle that could use any cover would do
// both jobs, but it rechecks its whole chain at each step, and can't be afforded for every duty.

// Entrances go first. One takes its moments back with it, so it needs their shares of the effort.
fn give_back_by_reshuffles(edit board: Board, effort: Int) {
  for is_moment in [false, true] {
    away = board.duties_where(duty => board.is_moment(duty) == is_moment and board.is_away(duty))
    _ = run_pass(edit board, away, effort, reshuffle.give_back)
  }
}

// Returns the duties that it gave up on. One's return may clear the way for another's, so this
// repeats. Each time but the last leaves fewer away, so it ends.
fn give_back_by_handovers(edit board: Board, effort: Int) -> List<Int> {
  loop {
    away = board.duties_where(duty => board.is_away(duty))

    // Most need far less than their share, so the few that need more get a pass to themselves.
    hard = run_pass(edit board, away, effort, handover.give_back)
    gave_up_on = run_pass(edit board, hard, effort, handover.give_back)
    if away.all(duty => board.is_away(duty)) { return gave_up_on }
  }
}
