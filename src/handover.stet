// Gives a duty back to its usual cast, by releasing whatever is in the way and handing that to
// people who are then free for it. They're never asked to give anything up in turn, so the search
// is short, and can afford to be made for every duty.
import ./attempt { Attempt, Outcome }
import ./board { Board, Clash, Move, Undo }

// A move edits the calls of its duty's old cast and its new one, and so does undoing it.
const effort_per_move = 4

type Handover {
  attempt: Attempt,  // Its first move is the one that gives the duty back.
  detours_left: Int = 0,
  staying: List<Int> = [],  // duties whose release has been tried, and needn't be in another order
}

pub fn give_back(edit board: Board, duty: Int, effort: Int) -> (Outcome, Int) {
  var search = Handover { attempt: Attempt(effort) }
  outcome = search.run(edit board, duty)
  if outcome is not :found { search.attempt.rewind(edit board, 0) }
  (outcome, search.attempt.effort_left)
}

fn Handover.run(edit self, edit board: Board, duty: Int) -> Outcome {
  usual = board.usual(duty) else return :impossible
  if usual == board.current(duty) { return :found }
  if board.offstage(usual) is not none { return :impossible }
  @make(edit board, usual)
  while board.clash_near(usual) is some(clash) {
    other = if clash.first.duty == duty { clash.second } else { clash.first }
    @make(edit board, Move { duty: other.duty, choice: none })
  }

  while @attempt.begin_round() {
    if @mend(edit board, 0) { return :found }
    @detours_left += 1
  }

  @attempt.failure()
}

fn Handover.make(edit self, edit board: Board, move: Move) {
  @attempt.spend(effort_per_move)
  @attempt.make(edit board, move)
}

// Returns true if everything can be handed over after these moves. There's no clash near the first
// `checked` of the moves so far.
fn Handover.try_moves(edit self, edit board: Board, moves: [Move], checked: Int) -> Bool {
  if @attempt.must_stop() { return false }
  count = @attempt.undos.size
  for move in moves { @make(edit board, move) }

  // allow(may-not-terminate): each level moves a duty, and none is released or handed over twice.
  if @mend(edit board, checked) { return true }
  @attempt.rewind(edit board, count)
  false
}

fn Handover.mend(edit self, edit board: Board, checked: Int) -> Bool {
  for at in checked..@attempt.undos.size {
    @attempt.spend(1)
    clash = board.clash_after(@attempt.undos[at]) else continue
    return @mend_clash(edit board, clash, checked)
  }

  release = @attempt.undos.first_where(undo => board.chosen[undo.duty] is none)
    else return @release_moments(edit board)
  @hand_over(edit board, release)
}

fn Handover.hand_over(edit self, edit board: Board, release: Undo) -> Bool {
  for offer in @offers(board, release.former()) {
    @attempt.acquit(release.duty)
    if @try_moves(edit board, [offer], @attempt.undos.size) { return true }
    if not @attempt.is_suspect(release.duty) { return false }
  }

  @attempt.spend(board.entrances_around[release.duty].size)
  @attempt.suspect(board.entrances_around[release.duty])
  false
}

// The casts that could take over from a former one, with those that change the fewest people first.
// Nobody loses a duty of their own.
fn Handover.offers(edit self, board: Board, former: Move) -> List<Move> {
  duty = former.duty
  had = former.cast(board.choices)
  owners = had.filter(name => board.show.duties[duty].usual_cast.has(name))
  @attempt.spend(board.choices[duty].size)
  moves: List<Move> = if former == board.usual(duty) {
    [former]
  } else {
    List.filled_by(board.choices[duty].size, choice => Move { duty, choice })
  }

  moves
    .filter(move => owners.all(name => move.cast(board.choices).has(name)))
    .filter(move => board.offstage(move) is none)
    .sorted_by(move => {
      newcomers = move.cast(board.choices).count(name => not had.has(name))
      (move != former, newcomers, board.cost(move))
    })
}

// Once the entrances are settled, the moments that were done from them are shared out again. Those
// that can stay where they were go first, and then those that the fewest people know.
fn Handover.release_moments(edit self, edit board: Board) -> Bool {
  if board.is_moment(@attempt.undos[@attempt.undos.size - 1].duty) { return true }
  releases = Set.of(@attempt.undos.flat_map(undo => board.moments_at_risk(undo)))
    .keys()
    .sorted_by(at => (board.offstage(board.current(at)) is not none, board.choices[at].size))
    .map(duty => Move { duty, choice: none })
  releases.is_empty() or @try_moves(edit board, releases, @attempt.undos.size)
}

// Most clashes just mean that someone isn't free. But a released duty may be a way across the stage
// for them, and if they've lost their way across, what's on either side of it is in the way too.
// These detours are only tried if nothing simpler works.
fn Handover.mend_clash(edit self, edit board: Board, clash: Clash, checked: Int) -> Bool {
  ends = [clash.first.duty, clash.second.duty]
  between = @attempt.undos.filter(undo => board.lies_within(clash, undo.duty))
  @attempt.suspect(ends)
  @attempt.suspect(between.map(undo => undo.duty))

  var detours = List<Move>()
  for release in between.filter(undo => board.chosen[undo.duty] is none) {
    detours.append(@offers(board, release.former()).filter(offer => board.leads_on(clash, offer)))
  }

  if not @attempt.undos[1..].any(undo => ends.has(undo.duty)) {
    for duty in ends.filter(end => not @staying.has(end)) {
      if @offers(board, board.current(duty)).size > 1 { detours.push(Move { duty, choice: none }) }
    }
  }

  if detours.is_empty() { return false }
  if @detours_left == 0 {
    @attempt.cut_short()
    return false
  }

  @detours_left -= 1
  size = @staying.size
  for detour in detours {
    if @try_moves(edit board, [detour], checked) { return true }
    if detour.choice is none { @staying.push(detour.duty) }
  }

  @staying.truncate(size)
  @detours_left += 1
  false
}
