// One performance: who is out, and what's proposed.
import server/store
import ./planner { Split }
import ./reply { Refusal }
import ./safety
import ./show { Duty, Name, Show }

pub type Night {
  pub readonly name: Name = "first-night",
  pub readonly absent: Set<Name> = Set(),

  // The latest proposal. One that's out of date is kept only as the start of the next. Numbers run
  // on from night to night, so one never stands for two plans.
  pub readonly split: Split = Split {},
  pub readonly proposal_number: Int = 0,
  pub readonly is_proposal_current: Bool = false,
}

pub Night is store.Tables

pub fn Night.new() -> Night { Night {} }

pub fn Night.begin(edit self, name: Name) {
  // Otherwise a line that was sent twice would wipe out the evening's work.
  if name == @name { fail Refusal(:exists, "{name} has already begun") }
  @name = name
  @absent = Set()
  @split = Split {}
  @note_change()
}

// Call this when the book or the absences change.
pub fn Night.note_change(edit self) { @is_proposal_current = false }

// ## Absences

pub fn Night.mark_out(edit self, performer: Name) {
  if not @absent.add(performer) { return }
  @note_change()
}

pub fn Night.mark_in(edit self, performer: Name) {
  if not @absent.swap_remove(performer) { return }
  @note_change()
}

// ## Proposals

pub fn Night.propose(edit self, show: Show) {
  claim safety.is_safe(show, @absent, @split.plan)

  split = planner.propose(show, @absent, @split.plan)
  if not safety.passes(show, @absent, split.plan) { panic("the planner made an unsafe plan") }
  @split = split
  @proposal_number += 1
  @is_proposal_current = true
}

pub fn Night.check_proposal_is_current(self) {
  if not @is_proposal_current {
    fail Refusal(:stale, "nothing has been proposed since the last change, so PROPOSE")
  }
}

// What the proposal does with a duty.
pub table Fate | label: Str {
  usual        | "as usual"
  recast       | "recast"
  cut_proposed | "TO CUT"
  uncovered    | "UNCOVERED"
}

pub fn Night.fate(self, duty: Duty) -> Fate {
  cast = @split.plan.cast(duty)
  if not cast.is_empty() {
    return if cast == duty.usual_cast() { :usual } else { :recast }
  }

  if duty.need is :essential { return :uncovered }
  :cut_proposed
}
