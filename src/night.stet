// One performance: who is out, what the captain has decided, what's proposed and what's published.
import server/store
import ./planner { Ruling, Split }
import ./reply { Refusal }
import ./safety
import ./sheets { Sheet }
import ./show { Cast, Duty, Name, Plan, Show, cast_text }

// The proposal that was last published. It's on hold once the facts that it was checked against
// have changed.
pub data Edition { number: Int, is_on_hold: Bool = false }

// A GIVE of a duty that had no ruling, and the proposal that it replaced. If the very next command
// is its UNDO, that proposal comes back.
pub data Trial { duty: Name, before: Split }

pub type Night {
  pub readonly name: Name = "first-night",
  pub readonly absent: Set<Name> = Set(),
  pub readonly rulings: Map<Name, Ruling> = Map(),  // by duty

  // The latest proposal. One that's out of date is kept only as the start of the next. Numbers run
  // on from night to night, so one never stands for two plans.
  pub readonly split: Split = Split {},
  pub readonly proposal_number: Int = 0,
  pub readonly is_proposal_current: Bool = false,
  pub trial: Trial? = none,  // if the last command was one, as `commands.run` records

  pub readonly edition: Edition? = none,
  pub readonly sheets: store.Table<Name, Sheet> = store.Table(),
}

pub Night is store.Tables

pub fn Night.new() -> Night { Night {} }

// Whether the cast are being told to follow their sheets.
pub spec fn Night.is_live(self) -> Bool { @edition is some(edition) and not edition.is_on_hold }

// Whatever is presented as up to date is right for this show and tonight's absences. Live sheets
// needn't be the latest proposal's, since the captain can go on proposing after publishing.
pub spec fn Night.is_valid(self, show: Show) -> Bool {
  (if @is_proposal_current { safety.is_safe(show, @absent, @split.plan) })
    and if @is_live() { stand_for_a_safe_plan(@sheets.contents(), show, @absent) }
}

spec fn stand_for_a_safe_plan(saved: SpecMap<Name, Sheet>, show: Show, absent: Set<Name>) -> Bool {
  opaque
  any plan: Plan {
    are_sheets_of(saved, show, absent, plan)
      and safety.is_safe(show, absent, plan)
      and every duty in show.duties { duty.need is :optional or plan.cast(duty).size > 0 }
  }
}

pub fn Night.begin(edit self, name: Name) {
  // Otherwise a line that was sent twice would wipe out the evening's work.
  if name == @name { fail Refusal(:exists, "{name} has already begun") }
  @name = name
  @absent = Set()
  @rulings = Map()
  @split = Split {}
  @edition = none
  @sheets.clear()
  @note_change()
}

// Call this when the book or the absences change.
pub fn Night.note_change(edit self) {
  @is_proposal_current = false
  if edit @edition is some(edition) { edition.is_on_hold = true }
}

pub fn Night.forget_duty(edit self, duty: Name) { @withdraw([duty]) }

pub fn Night.forget_performer(edit self, performer: Name) {
  @absent.swap_remove(performer)
  @sheets.remove(performer)
  @withdraw(@given_to(performer))
}

pub fn Night.forget_track(edit self, show: Show, performer: Name) {
  claim every name: Name {
    is_theirs = any duty in show.duties { duty.name == name and duty.usual_cast.has(performer) }
    @rulings.get(name) == if is_theirs { none } else { (old @rulings).get(name) }
  }

  @withdraw(show.duty_names_where(duty => duty.usual_cast.has(performer)))
}

// ## Absences

pub fn Night.mark_out(edit self, performer: Name) {
  if not @absent.add(performer) { return }
  @withdraw(@given_to(performer))
  @note_change()
}

// Rulings on the performers' own duties lapse, since they were made to do without them. So do the
// forced cuts that have their whole cast, since a return may free that cast from covering.
pub fn Night.mark_in(edit self, show: Show, performers: [Name]) {
  spec was = old self
  claim if show.has_distinct_duties() { @follows_returns(was, show) }
  claim every name: Name {
    @absent.has(name) == (was.absent.has(name) and not performers.has(name))
  }

  claim every duty: Name {
    @rulings.get(duty) is none or @rulings.get(duty) == was.rulings.get(duty)
  }

  claim identical(self, was) or not (@is_proposal_current or @is_live())

  back = performers.filter(name => @absent.has(name))
  if back.is_empty() { return }
  @absent.retain(name => not performers.has(name))
  lapsed = @lapsed_after_return(show, back)
  prove if show.has_distinct_duties() {
    every duty in show.duties { lapsed.has(duty.name) == @lapses(duty, back) }
  }

  prove every name: Name {
    back.has(name) == (was.absent.has(name) and not @absent.has(name))
  }

  @withdraw(lapsed)
  @note_change()
}

fn Night.lapsed_after_return(self, show: Show, back: [Name]) -> List<Name> {
  claim every name: Name {
    result.has(name) == any duty in show.duties { duty.name == name and @lapses(duty, back) }
  }

  show.duty_names_where(duty => @lapses(duty, back))
}

fn Night.lapses(self, duty: Duty, back: [Name]) -> Bool {
  is_forced = @rulings.get(duty.name) is some(:forced_cut)
  duty.usual_cast.any(name => back.has(name))
    or (is_forced and not duty.usual_cast.any(name => @absent.has(name)))
}

// Whether the rulings are what's left of an earlier night's, after the returns since then.
pub spec fn Night.follows_returns(self, before: Night, show: Show) -> Bool {
  is_anyone_back = any name: Name { before.absent.has(name) and not @absent.has(name) }
  every duty in show.duties {
    is_theirs = any name in duty.usual_cast { before.absent.has(name) and not @absent.has(name) }
    has_cast = every name in duty.usual_cast { not @absent.has(name) }
    lapses = is_theirs or (is_anyone_back and before.is_forced(duty.name) and has_cast)
    @rulings.get(duty.name) == if lapses { none } else { before.rulings.get(duty.name) }
  }
}

// What that rule means for a cut that the captain chose: it outlasts the return of anyone who isn't
// in its duty. `commands.run` claims that every IN of these names meets both conditions.
pub proof fn a_chosen_cut_stays(before: Night, after: Night, show: Show, names: [Name]) {
  require after.follows_returns(before, show)
  require every name: Name {
    after.absent.has(name) == (before.absent.has(name) and not names.has(name))
  }

  claim every duty in show.duties {
    is_chosen = before.rulings.get(duty.name) is some(:cut)
    if is_chosen and (every name in duty.usual_cast { not names.has(name) }) {
      after.is_cut(duty.name)
    }
  }
}

// ## Proposals

// Whether nothing calls for a change: nobody is out, there are no rulings, and the usual show is
// safe.
pub spec fn Night.is_ordinary(self, show: Show) -> Bool {
  @absent.is_empty() and @rulings.is_empty() and any usual: Plan {
    show.is_usual(usual) and safety.is_safe(show, @absent, usual)
  }
}

pub fn Night.propose(edit self, show: Show) {
  claim safety.is_safe(show, @absent, @split.plan)
  claim if show.is_in_running_order() and show.has_distinct_duties() and @is_ordinary(show) {
    show.is_usual(@split.plan)
  }

  @adopt(show, @usual_split(show) else planner.propose(show, @absent, @split.plan, @rulings))
}

// Makes this the latest proposal.
fn Night.adopt(edit self, show: Show, take split: Split) {
  safety.insist(show, @absent, split.plan)
  @split = split
  @proposal_number += 1
  @is_proposal_current = true
}

// The planner works from the last plan, and may not find its way back to the usual one.
fn Night.usual_split(self, show: Show) -> Split? {
  claim if show.is_in_running_order() and show.has_distinct_duties() and @is_ordinary(show) {
    result is some(split) and show.is_usual(split.plan)
  }

  claim if show.has_distinct_duties() and result is not none { @is_ordinary(show) }

  if not (@absent.is_empty() and @rulings.is_empty()) { return none }
  plan = show.usual_plan()
  if safety.passes(show, @absent, plan) { Split { plan } } else { none }
}

pub fn Night.check_proposal_is_current(self) {
  if not @is_proposal_current {
    fail Refusal(:stale, "nothing has been proposed since the last change, so PROPOSE")
  }
}

// What the proposal does with a duty.
pub table Fate | label: Str {
  usual        | "as usual"
  recast       | "recast"
  cut          | "cut"
  cut_proposed | "TO CUT"
  uncovered    | "UNCOVERED"
}

pub fn Night.fate(self, duty: Duty) -> Fate {
  cast = @split.plan.cast(duty)
  if not cast.is_empty() {
    return if cast == duty.usual_cast { :usual } else { :recast }
  }

  if duty.need is :essential { return :uncovered }
  if @has_approved_cut(duty.name) { :cut } else { :cut_proposed }
}

// ## Rulings

pub spec fn Night.is_cut(self, duty: Name) -> Bool {
  @rulings.get(duty) is some(:cut | :forced_cut)
}

pub spec fn Night.is_forced(self, duty: Name) -> Bool { @rulings.get(duty) is some(:forced_cut) }

fn Night.has_approved_cut(self, duty: Name) -> Bool {
  claim result == @is_cut(duty)

  @rulings.get(duty) is some(:cut | :forced_cut)
}

fn Night.given_to(self, performer: Name) -> List<Name> {
  claim every duty: Name {
    result.has(duty) == (@rulings.get(duty) is some(:give(cast)) and cast.has(performer))
  }

  @rulings.filter_map((duty, ruling) => if ruling.cast().has(performer) { duty } else { none })
}

// Within a night, this is the only way that a duty comes to have no ruling.
fn Night.withdraw(edit self, duties: [Name]) {
  claim every duty: Name {
    @rulings.get(duty) == if duties.has(duty) { none } else { (old @rulings).get(duty) }
  }

  for duty in duties { @rulings.swap_remove(duty) }
}

// ## GIVE, CUT and UNDO
// Each one makes a new proposal.

pub fn Night.give(edit self, show: Show, duty: Duty, cast: Cast) {
  if cast.size != duty.usual_cast.size {
    fail Refusal(
      :usage,
      "{duty.name} takes {duty.usual_cast.size.with_noun("performer", "performers")}",
    )
  }

  if cast.first_where(name => @absent.has(name)) is some(name) {
    fail Refusal(:unsafe, "{name} is out")
  }

  if not show.casts_for(duty).has(cast) {
    lack = if duty.kind is :lift { "isn't a pair that's cleared for" } else { "doesn't know" }
    fail Refusal(:unsafe, "{cast_text(cast)} {lack} {duty.name}")
  }

  promised = @rulings.keys().filter(name => @split.plan.casts.has(name)) + [duty.name]
  @rulings[duty.name] = :give(cast)
  @propose(show)
  if duty.is_moment() and not @split.plan.casts.has(duty.name) and not @is_taken(show, duty, cast) {
    fail Refusal(:unsafe, "no way was found to get {cast.join(" and ")} on for {duty.name}")
  }

  if not promised.all(name => @split.plan.casts.has(name)) {
    fail Refusal(:unsafe, "no way was found to fit that in with an earlier GIVE")
  }
}

// Whether one of a cast has been given another moment at the same time. Nothing else but being off
// stage can keep them from one.
fn Night.is_taken(self, show: Show, moment: Duty, cast: Cast) -> Bool {
  show.duties.any(
    other => other.competes_with(moment)
      and @rulings.has(other.name)
      and @split.plan.cast(other).any(name => cast.has(name))
  )
}

pub fn Night.cut(edit self, show: Show, duty: Duty) {
  if duty.need is :essential { fail Refusal(:essential, "{duty.name} can't be cut") }
  if not @has_approved_cut(duty.name) {
    @rulings[duty.name] = if @fate(duty) is :cut_proposed { :forced_cut } else { :cut }
  }

  @propose(show)
}

pub fn Night.undo(edit self, show: Show, duty: Name) {
  if not @rulings.has(duty) { fail Refusal(:missing, "{duty} hasn't been given or cut") }

  @withdraw([duty])
  if @trial is some(trial) and trial.duty == duty {
    @adopt(show, @usual_split(show) else trial.before)
  } else {
    @propose(show)
  }
}

// The trial that a GIVE of this duty would be.
pub fn Night.trial_of(self, duty: Name) -> Trial? {
  if @rulings.has(duty) { none } else { Trial { duty, before: @split } }
}

// ## Publishing

// `number` is the proposal that the captain reviewed, which another console may since have
// replaced.
pub fn Night.publish(edit self, show: Show, number: Int) {
  // Sheets are only written from a plan that's safe, in which every duty is covered unless it's
  // optional and the captain has cut it.
  claim before sheets.write_all(staged, absent, plan) {
    safety.is_safe(staged, absent, plan) and (old self).is_settled(staged, plan)
  }

  // The sheets that are saved are that plan's.
  claim if succeeds and show.has_distinct_duties() {
    are_sheets_of(@sheets.contents(), show, @absent, @split.plan) and @is_valid(show)
  }

  claim identical(self, Night { ..old self, edition: @edition, sheets: @sheets })

  // It's refused only if the proposal is out of date, isn't the one named, or isn't settled.
  claim succeeds == (old self).is_ready(show, number)
  claim if succeeds { @edition == Edition { number, is_on_hold: false } }

  @check_publishable(show, number)
  written = sheets.write_all(show, @absent, @split.plan)
  @sheets.clear()
  for performer, sheet in written { @sheets.put(performer, sheet) }

  @edition = Edition { number }
}

pub spec fn Night.has_sheets_of(self, show: Show, plan: Plan) -> Bool {
  are_sheets_of(@sheets.contents(), show, @absent, plan)
}

// Everyone who's in is told of all their changes, and nobody else has a sheet.
spec fn are_sheets_of(
  saved: SpecMap<Name, Sheet>,
  show: Show,
  absent: Set<Name>,
  plan: Plan,
) -> Bool {
  every performer: Name {
    if show.performers.has(performer) and not absent.has(performer) {
      sheets.tells(saved.get(performer)?.lines else [], show, plan, performer)
    } else {
      saved.get(performer) is none
    }
  }
}

spec fn Night.is_settled(self, show: Show, plan: Plan) -> Bool {
  every duty in show.duties {
    plan.cast(duty).size > 0 or (duty.need is :optional and @is_cut(duty.name))
  }
}

pub spec fn Night.is_ready(self, show: Show, number: Int) -> Bool {
  @is_proposal_current and number == @proposal_number and @is_settled(show, @split.plan)
}

fn Night.check_publishable(self, show: Show, number: Int) {
  claim succeeds == @is_ready(show, number)
  claim if succeeds { safety.is_safe(show, @absent, @split.plan) }

  @check_proposal_is_current()
  if number != @proposal_number {
    fail Refusal(:stale, "the latest proposal is {@proposal_number}, so REVIEW that")
  }

  if show.duties.any(duty => @fate(duty) is :uncovered) {
    fail Refusal(:essential, "nobody covers {@list(show, :uncovered)}")
  }

  if show.duties.any(duty => @fate(duty) is :cut_proposed) {
    fail Refusal(:unapproved, "CUT or GIVE {@list(show, :cut_proposed)}")
  }

  safety.insist(show, @absent, @split.plan)
}

fn Night.list(self, show: Show, fate: Fate) -> Text {
  show.duties.filter(duty => @fate(duty) == fate).map(duty => duty.name).join(", ")
}
