// Gives a duty back to its usual cast, by releasing whatever is in the way and handing that to
// people who are then free for it. They're never asked to give anything up in turn, so the search
// is short, and can afford to be made for every duty.
import ./board { Board, Clash, Move, Outcome, Undo }

type Search {
  effort_left: Int,
  undos: List<Undo> = [],  // The first is for the duty that's going back.
  detours_left: Int = 0,
  was_cut_short: Bool = false,
  staying: List<Int> = [],  // duties whose release has been tried, and needn't be in another order
  troubled: Set<Int> = Set(),  // duties that a failure has involved since they were handed over
}

// Returns the effort that's left too. The board is left as it was unless a way is found.
pub fn run(edit board: Board, duty: Int, effort: Int) -> (Outcome, Int) {
  var search = Search { effort_left: effort }
  outcome = search.run(edit board, duty)
  if outcome is not :found { search.rewind(edit board, 0) }
  (outcome, search.effort_left)
}

fn Search.run(edit self, edit board: Board, duty: Int) -> Outcome {
  usual = board.usual(duty) else return :impossible
  if usual == board.current(duty) { return :found }
  if board.offstage(usual) is not none { return :impossible }
  @make(edit board, usual)
  while board.clash_near(usual) is some(clash) {
    other = if clash.first.duty == duty { clash.second } else { clash.first }
    @make(edit board, Move { duty: other.duty, choice: none })
  }

  while @effort_left > 0 {
    @was_cut_short = false
    if @mend(edit board, 0) { return :found }
    if not @was_cut_short { return :impossible }
    @detours_left += 1
  }

  :gave_up
}

fn Search.make(edit self, edit board: Board, move: Move) {
  @effort_left -= 4
  @undos.push(board.make(move))
}

fn Search.rewind(edit self, edit board: Board, size: Int) {
  for undo in reverse @undos.split_off(size) { board.undo(undo) }
}

// Returns true if everything can be handed over after these moves. There's no clash near the first
// `checked` of the moves so far.
fn Search.try_moves(edit self, edit board: Board, moves: [Move], checked: Int) -> Bool {
  if @effort_left <= 0 {
    @was_cut_short = true
    return false
  }

  size = @undos.size
  for move in moves { @make(edit board, move) }

  // allow(may-not-terminate): each level moves a duty, and none is released or handed over twice.
  if @mend(edit board, checked) { return true }
  @rewind(edit board, size)
  false
}

fn Search.mend(edit self, edit board: Board, checked: Int) -> Bool {
  for undo in @undos[checked..] {
    @effort_left -= 1
    if board.clash_after(undo) is some(clash) { return @mend_clash(edit board, clash, checked) }
  }

  release = @undos.first_where(undo => board.chosen[undo.duty] is none)
    else return @release_moments(edit board)
  @hand_over(edit board, release)
}

fn Search.hand_over(edit self, edit board: Board, release: Undo) -> Bool {
  for offer in @offers(board, release.former()) {
    @troubled.swap_remove(release.duty)
    if @try_moves(edit board, [offer], @undos.size) { return true }

    // If what failed didn't involve this duty, it would fail whoever did it.
    if not @troubled.has(release.duty) { return false }
  }

  @effort_left -= board.entrances_around[release.duty].size
  @troubled.extend(board.entrances_around[release.duty])
  false
}

// The casts that could take over from a former one, with those that change the fewest people first.
// Nobody loses a duty of their own.
fn Search.offers(edit self, board: Board, former: Move) -> List<Move> {
  duty = former.duty
  had = former.cast(board.choices)
  owners = had.filter(name => board.show.duties[duty].usual_cast.has(name))
  @effort_left -= board.choices[duty].size
  moves: List<Move> = if former == board.usual(duty) {
    [former]
  } else {
    List.filled_by(board.choices[duty].size, choice => Move { duty, choice })
  }

  moves
    .filter(move => owners.all(name => move.cast(board.choices).has(name)))
    .filter(move => board.offstage(move) is none)
    .sorted_by(move => {
      newcomers = move.cast(board.choices).count(name => not had.has(name))
      (move != former, newcomers, board.cost(move))
    })
}

// Once the entrances are settled, the moments that were done from them are shared out again. Those
// that can stay where they were go first, and then those that the fewest people know.
fn Search.release_moments(edit self, edit board: Board) -> Bool {
  if board.is_moment(@undos[@undos.size - 1].duty) { return true }
  releases = Set.of(@undos.flat_map(undo => board.moments_at_risk(undo)))
    .keys()
    .sorted_by(at => (board.offstage(board.current(at)) is not none, board.choices[at].size))
    .map(duty => Move { duty, choice: none })
  releases.is_empty() or @try_moves(edit board, releases, @undos.size)
}

// Most clashes just mean that someone isn't free. But a released duty may be a way across the stage
// for them, and if they've lost their way across, what's on either side of it is in the way too.
// These detours are only tried if nothing simpler works.
fn Search.mend_clash(edit self, edit board: Board, clash: Clash, checked: Int) -> Bool {
  ends = [clash.first.duty, clash.second.duty]
  between = @undos.filter(undo => board.lies_within(clash, undo.duty))
  @troubled.extend(ends)
  @troubled.extend(between.map(undo => undo.duty))

  var detours = List<Move>()
  for release in between.filter(undo => board.chosen[undo.duty] is none) {
    detours.append(@offers(board, release.former()).filter(offer => board.leads_on(clash, offer)))
  }

  if not @undos[1..].any(undo => ends.has(undo.duty)) {
    for duty in ends.filter(end => not @staying.has(end)) {
      if @offers(board, board.current(duty)).size > 1 { detours.push(Move { duty, choice: none }) }
    }
  }

  if detours.is_empty() { return false }
  if @detours_left == 0 {
    @was_cut_short = true
    return false
  }

  @detours_left -= 1
  size = @staying.size
  for detour in detours {
    if @try_moves(edit board, [detour], checked) { return true }
    if detour.choice is none { @staying.push(detour.duty) }
  }

  @staying.truncate(size)
  @detours_left += 1
  false
}
