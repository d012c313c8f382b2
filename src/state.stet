// The stored data, and the rules that every change to it has to pass.
part chain, course, history, prediction, retraction, telemetry

import server/saved_state { Tx }
import server/store
import ./craft { Craft }
import ./findings
import ./forecast { Forecast, Leg, Warning }
import ./plan { Plan, Reason, Refusal, Snapshot }
import ./position { Position, Signature }
import ./report { Report, Retraction }
import ./script

pub const admin_role = 1

pub data Seat { name: Text, position: Position }

pub data SeatIndexes { position: store.Index<Text> }

pub SeatIndexes is store.Indexes<Text, Seat> {
  // There may be many controllers, but one person speaks for each other position.
  fn add_keys(edit self, _member_id: Text, seat: Seat) {
    if seat.position is not :controller { @position.add_unique(seat.position.name) }
  }
}

pub data PlanIndexes { unreleased: store.Index<Int> }

pub PlanIndexes is store.Indexes<Int, Plan> {
  fn add_keys(edit self, number: Int, plan: Plan) {
    if not plan.is_released() { @unreleased.add(number) }
  }
}

type Plans = store.Table<Int, Plan, store.InMemory, PlanIndexes>

// What a retraction went back to.
pub data Fallback {
  report: Int,     // the one that counts again, or 0 if none is left
  next_plan: Int,  // The plans with lower numbers had been released.
}

pub type State {
  pub crew: store.Table<Text, Seat, store.InMemory, SeatIndexes> = store.Table(),  // by member id
  // by number, which is the order they're flown in
  pub plans: store.Table<Int, Plan, store.InMemory, PlanIndexes> = store.Table(),
  // Why each waiver was given, by plan, revision and violation. A plan's row is written whole at
  // every change, so these long texts are kept out of it. Only the plan says what's waived.
  pub reasons: store.Table<(Int, Int, Int), Reason> = store.Table(),
  pub last_number: Int = 0,  // A discarded plan's number isn't used again.
  pub reports: store.Table<Int, Report> = store.Table(),  // by number, from 1
  pub last_report: Int = 0,  // A retracted report's number isn't used again.
  pub fallback: Fallback? = none,  // from the last retraction, until there's a new report
  // These two only make `predict` quick. They aren't saved, so they're always this build's.
  // by plan, from its saved start
  flown_ends: store.Table<Int, Craft, store.Unsaved> = store.Table(),
  predictions: store.Table<Int, Prediction, store.Unsaved> = store.Table(),  // by report, or 0
}

pub State is store.Tables

pub const database = saved_state.Database<State>.new()

// The numbers of the plans that may still change, in order.
pub fn State.unreleased(self) -> List<Int> {
  claim every number: Int {
    result.has(number) == (@plans.row(number)?.is_released() == false)
  }

  @plans.all_by(it => it.unreleased).keys()
}

// Every plan with a lower number has been released.
fn State.next_to_release(self) -> Int {
  claim @plans.row(result)?.is_released() == false or result == @last_number + 1
  claim every number: Int {
    number >= result or @plans.row(number)?.is_released() != false
  }

  @unreleased().min() else (@last_number + 1)
}

fn State.has_waiver(self, number: Int, revision: Int, id: Int) -> Bool {
  @plans.read(number, plan => plan.revision == revision and plan.waivers.has(id)) == true
}

fn State.may_sign(self, member_id: Str, signed: Signature) -> Bool {
  signed.member_id == member_id and @crew.get(member_id)?.position == signed.position
}

// What's proved of the stored data as a whole. It's true of a new store, and every change keeps it
// true. Nothing tests it as the server runs.
spec fn State.is_valid(self) -> Bool {
  @is_chained()
    and @is_checked()
    and @has_only_released_history()
    and @has_right_latest()
    and @has_sound_history()
    and every number: Int {
      if @plans.row(number) is not none { 1 <= number <= @last_number }
    }
}

// So every plan that's waiting, or is written later, follows on from the latest report.
spec fn State.has_only_released_history(self) -> Bool {
  1 <= @history_end() <= @last_number + 1
    and (every number: Int {
      if @is_history(number) { @plans.row(number)?.is_released() != false }
    })
    and every number: Int {
      if @reports.row(number) is some(report) { report.next_plan <= @history_end() }
    }
}

// The report that counts is the newest that isn't retracted.
spec fn State.has_right_latest(self) -> Bool {
  0 <= @latest_number() <= @last_report
    and (@latest_number() == 0
      or (@reports.row(@latest_number()) is some(latest) and latest.retraction is none))
    and every number: Int {
      if @reports.row(number) is some(report) {
        1 <= number <= @last_report
          and (number <= @latest_number() or report.retraction is not none)
      }
    }
}

// Every plan that may still be released has this build's findings. One that has been released keeps
// those that it was cleared on.
spec fn State.is_checked(self) -> Bool {
  every number: Int {
    if @plans.row(number) is some(plan) { plan.is_released() or plan.is_checked() }
  }
}

// No plan is released while an earlier one may still change.
spec fn State.is_released_in_order(self) -> Bool {
  every number: Int {
    if @plans.row(number)?.is_released() == true {
      every earlier: Int {
        earlier >= number or @plans.row(earlier)?.is_released() != false
      }
    }
  }
}

// Each answer in a plan that may still be released is from whoever holds its position now.
pub spec fn State.has_no_lapsed_answer(self) -> Bool {
  every number: Int {
    if @plans.row(number) is some(plan) and not plan.is_released() {
      every position: Position {
        if plan.answer_of(position) is some(answer) {
          @crew.row(answer.signed.member_id)?.position == position
        }
      }
    }
  }
}

pub proof fn new_state_is_valid() {
  claim State {}.is_valid() and State {}.has_no_lapsed_answer() and State {}.has_right_flights()
}

spec fn is_kept_or_struck(old_row: Plan?, row: Plan?, position: Position?) -> Bool {
  identical(row, old_row)
    or (old_row is some(old_plan)
      and row is some(plan)
      and position is some(struck)
      and plan.only_lacks_answer_of(struck, old_plan))
}

// Takes a member out of their position, along with the answers that they gave in it. Their waivers
// stand, and the next holder may withdraw them.
pub fn State.vacate(edit self, member_id: Str) {
  claim @crew.row(member_id) is none and @crew.differs_only_at(old @crew, member_id)
  claim every number: Int {
    is_kept_or_struck(
      (old @plans).row(number),
      @plans.row(number),
      (old @crew).row(member_id)?.position,
    )
  }

  claim every number: Int {
    if @plans.row(number) is some(plan)
        and not plan.is_released()
        and (old @crew).row(member_id) is some(seat) {
      plan.answer_of(seat.position) is none
    }
  }

  claim if (old self).is_valid() { @is_valid() }

  position = (@crew.get(member_id) else return).position
  @crew.remove(member_id)
  numbers = @unreleased()
  for done, number in numbers {
    invariant every other in numbers[..done] { @plans.row(other)?.answer_of(position) is none }

    if @plans.read(number, plan => plan.answer_of(position) is not none) == true {
      _ = @plans.update(number, plan => plan.strike_answer(position))
    }
  }

  proof history_stays_sound(old self, self)
  prove if (old self).is_chained() { @is_chained() }
}

pub State is saved_state.Stored {
  keeps_members = true

  // A revision's waivers end with it, so their reasons could never be read again.
  fn add_to_change(before: State, edit after: State, edit _tx: Tx) {
    _ = after.plans.all_changes(before.plans, (number, old_plan, plan) => {
      if old_plan is some(was) and plan?.revision != was.revision {
        _ = after.reasons.remove_range(:under((number, was.revision)))
      }

      true
    })
  }

  // This runs after every change, whichever route made it. If a rule is broken, nothing is saved.
  fn rules(before: State, after: State, edit tx: Tx) {
    // A new table won't compile until it's listed here.
    State {
      crew,
      plans,
      reasons,
      last_number,
      reports,
      last_report,
      fallback: _,
      flown_ends: _,
      predictions: _,
    } = after

    by_admin = crew.all_changes(before.crew, (_, _, _) => tx.role >= admin_role)
    kept_by_admin = tx.keeps_rule("only an admin assigns positions", by_admin)
    proved require kept_by_admin

    // A change to one plan can break this for that plan, or for the one that follows it.
    is_chained = plans.all_changes(before.plans, (number, _, _) => {
      plans.all().from(number).limit(2).all(row => row.value().start == after.start_of(row.key()))
    })

    tx.guard_rule("a plan starts where the preceding one ends", is_chained)

    is_corrected = after.latest_number() == before.latest_number()
      or after.unreleased().all(number => {
        plans.read(number, plan => plan.start) == after.start_of(number)
      })

    tx.guard_rule("the waiting plans follow on from the latest report", is_corrected)

    is_next_report = last_report == before.last_report
      or (last_report == before.last_report + 1 and reports.has(last_report))
    is_report_kept = is_next_report
      and reports.all_changes(before.reports, (number, old_report, new_report) => {
        was = old_report else return before.last_report < number <= last_report
        (new_report else return false).may_replace(was)
      })

    kept_is_report_kept =
      tx.keeps_rule("reports are numbered in order, and kept as they were made", is_report_kept)
    proved require kept_is_report_kept

    is_own_in_plans = plans.all_changes(before.plans, (_, old_plan, new_plan) => {
      plan = new_plan else return true
      all_new_signatures(old_plan, plan, signed => after.may_sign(tx.user_id, signed))
    })

    is_own_in_reports = reports.all_changes(before.reports, (_, old_report, new_report) => {
      report = new_report else return true
      all_new_report_signatures(old_report, report, signed => after.may_sign(tx.user_id, signed))
    })

    kept_is_own_signature = tx.keeps_rule(
      "people sign only for themselves, in a position that they hold",
      is_own_in_plans and is_own_in_reports,
    )
    proved require kept_is_own_signature

    is_own_reason = reasons.all_changes(before.reasons, ((number, revision, id), _, reason) => {
      is_waived = after.has_waiver(number, revision, id)
      is_waived != before.has_waiver(number, revision, id) and is_waived == (reason is not none)
    })

    tx.guard_rule("a reason comes and goes only with its waiver", is_own_reason)

    // Without its reason, a waiver would stop its plan from being shown.
    has_reason = plans.all_changes(before.plans, (number, old_plan, new_plan) => {
      (was, plan) = (old_plan else return true, new_plan else return true)
      if plan.revision != was.revision { return true }
      plan.waivers.all((id, _) => was.waivers.has(id) or reasons.has((number, plan.revision, id)))
        and was.waivers.all(
          (id, _) => plan.waivers.has(id) or not reasons.has((number, plan.revision, id))
        )
    })

    tx.guard_rule("a waiver comes and goes only with its reason", has_reason)

    is_fixed = plans.all_old_rows(before.plans, plan => not plan.is_released())
    kept_is_fixed = tx.keeps_rule("a released plan never changes", is_fixed)
    proved require kept_is_fixed

    is_in_order = plans.all_changes(before.plans, (number, _, plan) => {
      plan?.released is none or after.unreleased().all(other => other > number)
    })

    tx.guard_rule("plans are released in order", is_in_order)

    is_checked_at_release = plans.all_changes(before.plans, (_, _, new_plan) => {
      plan = new_plan else return true
      not plan.is_released() or plan.is_checked()
    })

    tx.guard_rule("a release rests on today's operating rules", is_checked_at_release)

    is_predicted = plans.all_changes(before.plans, (number, _, new_plan) => {
      plan = new_plan else return true
      not plan.is_released() or plan.start.craft == after.predict(after.latest_number(), number)
    })

    tx.guard_rule("a release starts where this build predicts", is_predicted)

    is_crew_agreed = plans.all_changes(before.plans, (_, _, new_plan) => {
      plan = new_plan else return true
      not plan.is_released() or plan.findings.affected.all(position => {
        plan.answer_of(position) is some(answer)
          and answer.vote is :yes
          and crew.get(answer.signed.member_id)?.position == position
      })
    })

    tx.guard_rule(
      "a release has a yes from whoever now holds each affected position",
      is_crew_agreed,
    )

    has_open_warning = after.latest_report() is some(latest)
      and latest.warnings.any(warning => warning.acknowledgement?.signed.position != warning.owner)
    is_acknowledged = not has_open_warning
      or plans.all_changes(before.plans, (_, _, plan) => plan?.released is none)

    kept_is_acknowledged =
      tx.keeps_rule("nothing is released while a warning is open", is_acknowledged)
    proved require kept_is_acknowledged

    // By these two rules, a number and a revision never stand for two different plans.
    is_new_number = last_number >= before.last_number
      and plans.all_changes(before.plans, (number, old_plan, _) => {
        old_plan is not none or before.last_number < number <= last_number
      })

    kept_is_new_number = tx.keeps_rule("a plan's number is never used again", is_new_number)
    proved require kept_is_new_number

    is_exact = plans.all_changes(before.plans, (_, old_plan, new_plan) => {
      may_replace(old_plan else return true, new_plan else return true)
    })

    kept_is_exact = tx.keeps_rule("a revision stands for one exact plan", is_exact)
    proved require kept_is_exact

    // This leaves out only the tests that break a rule on purpose.
    if not tx.skips_proof {
      proved require if before.is_valid() { after.is_valid() }
      proved require if before.is_valid() { is_checked_at_release }
      proved require if before.has_no_lapsed_answer() { after.has_no_lapsed_answer() }
      proved require if before.has_no_lapsed_answer() { is_crew_agreed }
      proved require if before.is_valid() and before.is_released_in_order() {
        after.is_released_in_order()
      }

      proof flights_stay_right(before, after)
      proved require if before.has_right_flights() { after.has_right_flights() }
      proved require if before.has_right_flights() {
        every number: Int {
          if plans.row(number) is some(plan)
              and plan.is_released()
              and before.plans.row(number)?.is_released() != true {
            plan.start.craft
              == predicted(before.plans, after.reported_in(after.latest_number()), number)
          }
        }
      }
    }
  }
}

// A plan gets a new revision just when its script, its start or its findings change, and nothing
// that was agreed about the old one carries over.
fn may_replace(old_plan: Plan, plan: Plan) -> Bool {
  if plan.title != old_plan.title { return false }
  if plan.script == old_plan.script and plan.start == old_plan.start {
    if plan.findings == old_plan.findings { return plan.revision == old_plan.revision }
    if not plan.is_checked() { return false }
  }

  plan.revision > old_plan.revision and plan.waivers.is_empty() and plan.poll is none
}

// Tests each signature that a change has added to a plan, or moved to another script or revision.
fn all_new_signatures(old_plan: Plan?, plan: Plan, passes: fn(Signature) -> Bool) -> Bool {
  same_revision = if old_plan?.revision == plan.revision { old_plan } else { none }
  is_same_script = old_plan?.script == plan.script and old_plan?.written == plan.written
  if not is_same_script and not passes(plan.written) { return false }
  if plan.released is some(signed) and old_plan?.released != signed and not passes(signed) {
    return false
  }

  for id, signed in plan.waivers {
    if same_revision?.waivers.get(id) != signed and not passes(signed) { return false }
  }

  poll = plan.poll else return true
  if same_revision?.poll?.opened != poll.opened and not passes(poll.opened) { return false }
  Position.all.all(position => {
    answer = plan.answer_of(position) else return true
    same_revision?.answer_of(position) == answer or passes(answer.signed)
  })
}

fn all_new_report_signatures(
  old_report: Report?,
  report: Report,
  passes: fn(Signature) -> Bool,
) -> Bool {
  if old_report is none and not passes(report.signed) { return false }
  if report.retraction is some(retraction)
      and old_report?.retraction != retraction
      and not passes(retraction.signed) {
    return false
  }

  for at, warning in report.warnings {
    given = warning.acknowledgement else continue
    if old_report?.warnings.get(at) != warning and not passes(given.signed) { return false }
  }

  true
}
