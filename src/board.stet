// The planner's working copy of a plan, which is quick to change and to search for clashes. Here a
// duty is known by its position in the running order.
import ./show { Cast, Duty, Name, Plan, Show }

// A cast that a duty may be given. One with a lower cost is preferred.
pub data Choice { cast: Cast, cost: Int }

// A duty may be left open to make room for one of a higher rank.
pub type Rank = optional | essential | given

// Gives a duty one of its choices, or takes it away from everyone.
pub data Move { duty: Int, choice: Int? }

// One part of one duty.
pub data Call { duty: Int, part: Int }

// A performer can't get from one call to their next.
pub data Clash { performer: Name, first: Call, second: Call }

pub type Board {
  pub readonly show: read Show,
  pub readonly choices: [List<Choice>],
  pub readonly ranks: [Rank],
  pub readonly chosen: List<Int?>,
  calls: Map<Name, List<Call>>,  // each performer's, in running order
}

// Begins with as much of an earlier plan as still works, so there are no clashes.
pub fn Board.new(show: Show, choices: [List<Choice>], ranks: [Rank], earlier: Plan) -> Board {
  var board = Board {
    show,
    choices,
    ranks,
    chosen: List.filled(show.duties.size, none),
    calls: Map.of(show.performers.keys(), name => (name, List<Call>())),
  }

  for at, duty in show.duties {
    choice = choices[at].find_where(option => option.cast == earlier.cast(duty))
    undo = board.make(Move { duty: at, choice })
    if board.clash_near(undo) is not none { _ = board.make(undo) }
  }

  board
}

pub fn Board.plan(self) -> Plan {
  var plan = Plan {}
  for at, duty in @show.duties {
    if @chosen[at] is some(choice) { plan.casts[duty.name] = @choices[at][choice].cast }
  }

  plan
}

pub fn Move.cast(self, choices: [List<Choice>]) -> [Name] {
  choices[@duty][@choice else return []].cast
}

// Returns the move that undoes this one.
pub fn Board.make(edit self, move: Move) -> Move {
  undo = Move { duty: move.duty, choice: replace(edit @chosen[move.duty], move.choice) }
  for performer in undo.cast(@choices) {
    edit calls = @calls[performer]
    _ = calls.remove(calls.partition_point(call => call.duty < move.duty))
  }

  for part, performer in move.cast(@choices) {
    edit calls = @calls[performer]
    calls.insert(calls.partition_point(call => call.duty < move.duty), Call {
      duty: move.duty,
      part,
    })
  }

  undo
}

// Finds a clash that a move may have caused, given its undo. Whoever lost the duty is checked too,
// since it may have been their way across the stage.
pub fn Board.clash_near(self, undo: Move) -> Clash? {
  for move in [Move { duty: undo.duty, choice: @chosen[undo.duty] }, undo] {
    for performer in move.cast(@choices) {
      calls = @calls[performer]
      at = calls.partition_point(call => call.duty < move.duty)
      for next in max(at, 1)..min(at + 2, calls.size) {
        if not @can_follow(calls[next - 1], calls[next]) {
          return Clash { performer, first: calls[next - 1], second: calls[next] }
        }
      }
    }
  }

  none
}

pub fn Board.can_follow(self, first: Call, second: Call) -> Bool {
  earlier = @show.duties[first.duty]
  later = @show.duties[second.duty]
  gap = later.span.start - earlier.span.end
  gap >= 0
    and @show.turnaround(earlier.stagings[first.part], later.stagings[second.part]) is some(needed)
    and needed <= gap
}
