// What a search of the board keeps track of, as it works on one duty. The problem is NP-hard, so a
// search has to be able to give up. It goes in rounds, each with a looser limit than the last,
// until one finds a way, one shows that there's none, or its effort is spent.
import ./board { Board, Move, Undo }

pub type Outcome = found | impossible | gave_up

pub type Attempt {
  // Effort is a rough count of the calls and choices that a search looks at. It isn't time, so a
  // proposal is the same on any machine. Changing what a step costs changes where searches give up.
  pub readonly effort_left: Int,
  pub readonly undos: List<Undo> = [],  // for the moves so far, in the order that they were made
  has_untried: Bool = true,             // whether there may be a way that no round has looked at
  suspects: Set<Int> = Set(),
}

pub fn Attempt.new(effort: Int) -> Attempt { Attempt { effort_left: effort } }

pub fn Attempt.spend(edit self, effort: Int) { @effort_left -= effort }

// ## Rounds

// Returns false if another round would be no use, or can't be afforded.
pub fn Attempt.begin_round(edit self) -> Bool {
  if not @has_untried or @effort_left <= 0 { return false }
  @has_untried = false
  true
}

// Call this when the round's limit keeps it from trying something.
pub fn Attempt.cut_short(edit self) { @has_untried = true }

// Returns true, and cuts the round short, if the effort is spent.
pub fn Attempt.must_stop(edit self) -> Bool {
  if @effort_left > 0 { return false }
  @cut_short()
  true
}

// The outcome, once the last round has failed.
pub fn Attempt.failure(self) -> Outcome {
  if @has_untried { :gave_up } else { :impossible }
}

// ## Moves

pub fn Attempt.make(edit self, edit board: Board, move: Move) { @undos.push(board.make(move)) }

// Undoes all but the first `count` moves.
pub fn Attempt.rewind(edit self, edit board: Board, count: Int) {
  while @undos.size > count { board.undo(@undos.remove(@undos.size - 1)) }
}

// ## Suspects
// When many duties need new casts, trying every combination would never end. So a search acquits a
// duty just before it hands that over, and suspects each one that's involved in what goes wrong. If
// it then fails and the duty isn't a suspect, it would fail whoever did that duty.

pub fn Attempt.acquit(edit self, duty: Int) { @suspects.swap_remove(duty) }

pub fn Attempt.suspect(edit self, duties: [Int]) { @suspects.extend(duties) }

pub fn Attempt.is_suspect(self, duty: Int) -> Bool { @suspects.has(duty) }
