// Searches for a chain of moves that covers a duty, or gives one back.
//
// It works as a captain would. It gives the duty to someone, and if that makes a clash, mends it
// with another move, and so on. Shorter chains of moves are tried first, so few people are
// disturbed. Every way to mend a clash is tried, so a search that finishes has missed nothing.
// Once there's no clash, it does the same for each moment that someone isn't on for.
import ./attempt { Attempt, Outcome }
import ./board { Board, Clash, Move, Rank }
import ./show { Name }

// Checking a move looks at the call before it and the call after, for the new cast and the old.
const effort_per_check = 4

// Covers an open duty by any moves, which may leave duties of a lower rank open.
pub fn cover(edit board: Board, duty: Int, effort: Int) -> (Outcome, Int) {
  if board.chosen[duty] is not none { return (:found, effort) }
  pursue(edit board, :cover(board.ranks[duty]), duty, effort)
}

// Gives a duty back to its usual cast, by moves that all give a duty back.
pub fn give_back(edit board: Board, duty: Int, effort: Int) -> (Outcome, Int) {
  if not board.is_away(duty) { return (:found, effort) }
  pursue(edit board, :give_back, duty, effort)
}

type Goal = cover(Rank) | give_back

fn pursue(edit board: Board, goal: Goal, duty: Int, effort: Int) -> (Outcome, Int) {
  var search = Reshuffle { goal, attempt: Attempt(effort) }
  outcome = search.run(edit board, duty)
  (outcome, search.attempt.effort_left)
}

type Reshuffle {
  goal: Goal,
  attempt: Attempt,         // Its moves are the chain so far, in which no duty moves twice.
  ways_on: List<Int> = [],  // entrances that were given for a moment's sake, and mustn't be dropped
}

fn Reshuffle.run(edit self, edit board: Board, duty: Int) -> Outcome {
  first_moves = @moves_of(board, duty).filter(move => move.choice is not none)
  var max_recasts = 0  // The first round only looks for a cast who are free.
  while @attempt.begin_round() {
    if @try_each(edit board, first_moves, max_recasts) { return :found }

    // Each round repeats the last one's work. So short chains grow by one, which disturbs the
    // fewest people, and long ones by a third, which takes few rounds to reach any length.
    max_recasts += max(1, max_recasts / 3)
  }

  @attempt.failure()
}

// Returns true if one of these moves begins a chain that leaves no clash.
fn Reshuffle.try_each(
  edit self,
  edit board: Board,
  take moves: List<Move>,
  max_recasts: Int,
) -> Bool {
  moves.sort_by(move => board.cost(move))
  count = @attempt.undos.size
  for move in moves {
    if @attempt.must_stop() { return false }
    @attempt.make(edit board, move)

    // allow(may-not-terminate): each level moves another duty, and a chain moves none twice.
    if @mend(edit board, max_recasts) { return true }
    @attempt.rewind(edit board, count)
  }

  false
}

// Dropping a lesser duty doesn't count toward a chain's length. There are few ways to do it, and
// many reshuffles, which could otherwise use up the effort first. Its own pass tries it again.
fn Reshuffle.mend(edit self, edit board: Board, max_recasts: Int) -> Bool {
  clash = @find_clash(board) else return @mend_moments(edit board, max_recasts)
  if board.is_moment(clash.first.duty) { @attempt.suspect([clash.first.duty, clash.second.duty]) }
  if @recasts(board) < max_recasts {
    return @try_each(edit board, @remedies(board, clash), max_recasts)
  }

  @attempt.cut_short()
  drops = [clash.first, clash.second].filter_map(call => @drop_of(board, call.duty))
  max_recasts > 0 and @try_each(edit board, drops, max_recasts)
}

fn Reshuffle.recasts(self, board: Board) -> Int {
  @attempt.undos.count(undo => board.chosen[undo.duty] is not none)
}

fn Reshuffle.find_clash(edit self, board: Board) -> Clash? {
  for at in reverse 0..@attempt.undos.size {
    @attempt.spend(effort_per_check)
    if board.clash_after(@attempt.undos[at]) is some(clash) { return clash }
  }

  none
}

// A clash ends if either duty is recast, or if the performer is given another in between that takes
// them where they need to be.
fn Reshuffle.remedies(edit self, board: Board, clash: Clash) -> List<Move> {
  var moves = @moves_of(board, clash.first.duty)
  moves.append(@moves_of(board, clash.second.duty))
  for duty in clash.first.duty + 1..clash.second.duty {
    @attempt.spend(1)
    if not board.lies_within(clash, duty) { continue }
    moves.append(@moves_of(board, duty).filter(move => board.leads_on(clash, move)))
  }

  moves
}

// The moves of one duty that the goal allows.
fn Reshuffle.moves_of(edit self, board: Board, duty: Int) -> List<Move> {
  @attempt.spend(1 + board.choices[duty].size)
  if @attempt.undos.any(undo => undo.duty == duty) { return [] }

  var moves = List<Move>()
  for at, choice in board.choices[duty] {
    if board.chosen[duty] != at and (@goal is :cover(_) or choice.is_usual()) {
      moves.push(Move { duty, choice: at })
    }
  }

  if @drop_of(board, duty) is some(drop) { moves.push(drop) }
  moves
}

fn Reshuffle.drop_of(self, board: Board, duty: Int) -> Move? {
  :cover(rank) = @goal else return none
  if @ways_on.has(duty) { return none }
  if Int(board.ranks[duty]) < Int(rank) { Move { duty, choice: none } } else { none }
}

// ## Moments

// A moment is stranded if one of its cast isn't on for it.
data Stranding { moment: Int, performer: Name }

fn Reshuffle.find_stranding(edit self, board: Board) -> Stranding? {
  for at in reverse 0..@attempt.undos.size {
    moments = board.moments_at_risk(@attempt.undos[at])
    @attempt.spend(moments.size)
    for moment in moments {
      if board.offstage(board.current(moment)) is some(performer) {
        return Stranding { moment, performer }
      }
    }
  }

  none
}

// A stranded moment is dropped, or handed over, or its performer is brought on. One entrance may
// strand many, so handing them over doesn't count toward a chain's length.
fn Reshuffle.mend_moments(edit self, edit board: Board, max_recasts: Int) -> Bool {
  Stranding { moment, performer } = @find_stranding(board) else return true
  @attempt.suspect([moment])
  if max_recasts == 0 {
    @attempt.cut_short()
    return false
  }

  // No duty depends on a moment, so nothing else could do better than dropping it.
  if @drop_of(board, moment) is some(drop) { return @try_each(edit board, [drop], max_recasts) }

  handovers =
    @moves_of(board, moment).sorted_by(move => (board.offstage(move) is not none, board.cost(move)))
  for handover in handovers {
    @attempt.acquit(moment)
    if @try_each(edit board, [handover], max_recasts + 1) { return true }
    if not @attempt.is_suspect(moment) { return false }
  }

  @bring_on(edit board, performer, moment, max_recasts)
}

// Tries the performer's own entrances first, and then open ones, which disturb nobody.
fn Reshuffle.bring_on(
  edit self,
  edit board: Board,
  performer: Name,
  moment: Int,
  max_recasts: Int,
) -> Bool {
  if @recasts(board) >= max_recasts {
    @attempt.cut_short()
    return false
  }

  @attempt.spend(board.entrances_around[moment].size)
  entrances = board.entrances_around[moment].sorted_by(
    at => (not board.show.duties[at].usual_cast.has(performer), board.chosen[at] is not none)
  )
  for entrance in entrances {
    if @attempt.must_stop() { return false }
    moves = @moves_of(board, entrance).filter(move => move.cast(board.choices).has(performer))
    @ways_on.push(entrance)
    if @try_each(edit board, moves, max_recasts) { return true }
    _ = @ways_on.pop()
  }

  false
}
