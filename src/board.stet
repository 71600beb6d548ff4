// The planner's working copy of a plan, which is quick to change and to search for clashes. Here a
// duty is known by its position in the running order.
import ./show { Cast, Duty, Name, Plan, Show }

// A cast that a duty may be given. One with a lower cost is preferred.
pub data Choice { cast: Cast, cost: Int }

// The usual cast costs nothing, and a spare costs less than someone with a track of their own.
pub fn Choice.new(duty: Duty, take cast: Cast, spares: Set<Name>) -> Choice {
  var cost = 0
  for part, name in cast {
    if name != duty.usual_cast[part] {
      cost += if spares.has(name) { 2 } else { 3 }
    }
  }

  Choice { cast, cost }
}

pub fn Choice.is_usual(self) -> Bool { @cost == 0 }

// A duty may be left open to make room for one of a higher rank.
pub type Rank = optional | essential | given

// Gives a duty one of its choices, or takes it away from everyone.
pub data Move { duty: Int, choice: Int? }

// The record of a move that has been made, with the choice that its duty had before.
pub data Undo { duty: Int, former_choice: Int? }

// The move that would give the duty its former cast again.
pub fn Undo.former(self) -> Move { Move { duty: @duty, choice: @former_choice } }

// One part of one duty.
pub data Call { duty: Int, part: Int }

// A performer can't get from one call to their next, or has two moments at once.
pub data Clash { performer: Name, first: Call, second: Call }

pub type Board {
  pub readonly show: read Show,
  pub readonly choices: [List<Choice>],
  pub readonly ranks: [Rank],
  pub readonly chosen: List<Int?>,
  pub readonly entrances_around: List<List<Int>>,  // for each moment

  // Each performer's calls, in running order. Moments are kept apart, since they only clash with
  // each other.
  calls: Map<Name, List<Call>>,
  moments: Map<Name, List<Call>>,
}

// Begins with as much of the `start` plan as still works, so there are no clashes, and everyone is
// on for their moments.
pub fn Board.new(show: Show, choices: [List<Choice>], ranks: [Rank], start: Plan) -> Board {
  var board = Board {
    show,
    choices,
    ranks,
    chosen: List.filled(show.duties.size, none),
    entrances_around: show.duties.map(duty => entrances_around(show, duty)),
    calls: Map.of(show.performers.keys(), name => (name, List<Call>())),
    moments: Map.of(show.performers.keys(), name => (name, List<Call>())),
  }

  for at, duty in show.duties {
    choice = choices[at].find_where(option => option.cast == start.cast(duty))
    move = Move { duty: at, choice }
    undo = board.make(move)
    if board.clash_near(move) is not none or board.offstage(move) is not none { board.undo(undo) }
  }

  board
}

fn entrances_around(show: Show, duty: Duty) -> List<Int> {
  var entrances = List<Int>()
  if not duty.is_moment() { return entrances }
  for at, other in show.duties {
    if other.surrounds(duty) { entrances.push(at) }
  }

  entrances
}

pub fn Board.plan(self) -> Plan {
  var plan = Plan {}
  for at, duty in @show.duties {
    if @chosen[at] is some(choice) { plan.casts[duty.name] = @choices[at][choice].cast }
  }

  plan
}

pub fn Move.cast(self, choices: [List<Choice>]) -> [Name] {
  choices[@duty][@choice else return []].cast
}

// The move that would leave a duty as it is.
pub fn Board.current(self, duty: Int) -> Move { Move { duty, choice: @chosen[duty] } }

// The move that gives a duty its usual cast, if it may have them tonight.
pub fn Board.usual(self, duty: Int) -> Move? {
  Move { duty, choice: try @choices[duty].find_where(choice => choice.is_usual()) }
}

// Whether a duty is open or recast, though its usual cast may have it tonight.
pub fn Board.is_away(self, duty: Int) -> Bool {
  @usual(duty) is some(usual) and usual != @current(duty)
}

pub fn Board.duties_where(self, test: fn(Int) -> Bool) -> List<Int> {
  List.filled_by(@chosen.size, duty => duty).filter(duty => test(duty))
}

pub fn Board.cost(self, move: Move) -> Int {
  @choices[move.duty][move.choice else return Int.max_value()].cost
}

pub fn Board.is_moment(self, duty: Int) -> Bool { @show.duties[duty].is_moment() }

pub fn Board.make(edit self, move: Move) -> Undo {
  undo = Undo { duty: move.duty, former_choice: replace(edit @chosen[move.duty], move.choice) }
  edit lists = if @show.duties[move.duty].is_moment() { @moments } else { @calls }
  for performer in undo.former().cast(@choices) {
    edit calls = lists[performer]
    _ = calls.remove(calls.partition_point(call => call.duty < move.duty))
  }

  for part, performer in move.cast(@choices) {
    edit calls = lists[performer]
    calls.insert(calls.partition_point(call => call.duty < move.duty), Call {
      duty: move.duty,
      part,
    })
  }

  undo
}

pub fn Board.undo(edit self, undo: Undo) { _ = @make(undo.former()) }

// Finds a clash that a move may have caused. Whoever lost the duty is checked too, since it may
// have been their way across the stage.
pub fn Board.clash_after(self, undo: Undo) -> Clash? {
  @clash_near(@current(undo.duty)) else @clash_near(undo.former())
}

// Finds a clash that one of a move's cast has, where its duty comes in the running order. It's
// inline because a long search spends much of its time here.
pub inline fn Board.clash_near(self, move: Move) -> Clash? {
  for performer in move.cast(@choices) {
    calls = if @is_moment(move.duty) { @moments[performer] } else { @calls[performer] }
    at = calls.partition_point(call => call.duty < move.duty)
    for next in max(at, 1)..min(at + 2, calls.size) {
      if not @can_follow(calls[next - 1], calls[next]) {
        return Clash { performer, first: calls[next - 1], second: calls[next] }
      }
    }
  }

  none
}

fn Board.can_follow(self, first: Call, second: Call) -> Bool {
  earlier = @show.duties[first.duty]
  later = @show.duties[second.duty]
  gap = later.span.start - earlier.span.end
  if later.is_moment() { return gap >= 0 }
  gap >= 0
    and @show.turnaround(earlier.stagings[first.part], later.stagings[second.part]) is some(needed)
    and needed <= gap
}

// Whether a duty comes wholly between the two calls of a clash, and isn't a moment.
pub fn Board.lies_within(self, clash: Clash, duty: Int) -> Bool {
  clash.first.duty < duty < clash.second.duty
    and not @is_moment(duty)
    and @show.duties[duty].span.start >= @show.duties[clash.first.duty].span.end
    and @show.duties[duty].span.end <= @show.duties[clash.second.duty].span.start
}

// Whether a move gives the performer of a clash a call that they can get to from its first.
pub fn Board.leads_on(self, clash: Clash, move: Move) -> Bool {
  move.cast(@choices).find(clash.performer) is some(part)
    and @can_follow(clash.first, Call { duty: move.duty, part })
}

// The moments that a move may have left someone off stage for.
pub fn Board.moments_at_risk(self, undo: Undo) -> List<Int> {
  if @is_moment(undo.duty) { return [undo.duty] }
  end = @show.duties[undo.duty].span.end
  undo.former().cast(@choices).flat_map(performer => {
    calls = @moments[performer]
    first = calls.partition_point(call => call.duty < undo.duty)
    last = calls.partition_point(call => @show.duties[call.duty].span.start < end)
    calls[first..last].map(call => call.duty)
  })
}

// Someone who isn't on for the moment that a move gives them. Only their latest call is looked at,
// so the board mustn't have a clash.
pub fn Board.offstage(self, move: Move) -> read Name? {
  if not @is_moment(move.duty) { return none }
  move.cast(@choices).first_where(performer => {
    calls = @calls[performer]
    latest = calls[..calls.partition_point(call => call.duty < move.duty)].last() else return true
    not @show.duties[latest.duty].surrounds(@show.duties[move.duty])
  })
}
