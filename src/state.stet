// The stored data, and what's proved of it as a whole.
part chain, course, history, prediction, retraction, state_rules, telemetry

import server/saved_state { Tx }
import server/store
import ./craft { Craft, Snapshot }
import ./findings
import ./forecast { Forecast, Leg, Warning }
import ./plan { Plan }
import ./position { Position, Signature }
import ./reason { Reason }
import ./refusals { Refusal }
import ./report { Report, Retraction }
import ./script

pub const admin_role = 1

pub data Seat { name: Text, position: Position }

pub data SeatIndexes { position: store.Index<Text> }

pub SeatIndexes is store.Indexes<Text, Seat> {
  // There may be many controllers, but one person speaks for each other position.
  fn add_keys(edit self, _member_id: Text, seat: Seat) {
    if seat.position is not :controller { @position.add_unique(seat.position.name) }
  }
}

pub data PlanIndexes { unreleased: store.Index<Int> }

pub PlanIndexes is store.Indexes<Int, Plan> {
  fn add_keys(edit self, number: Int, plan: Plan) {
    if not plan.is_released() { @unreleased.add(number) }
  }
}

type Plans = store.Table<Int, Plan, store.InMemory, PlanIndexes>

// What a retraction went back to.
pub data Fallback {
  report: Int,     // the one that counts again, or 0 if none is left
  next_plan: Int,  // The plans with lower numbers had been released.
}

pub type State {
  pub crew: store.Table<Text, Seat, store.InMemory, SeatIndexes> = store.Table(),  // by member id

  // By number, which is the order they're flown in.
  pub plans: store.Table<Int, Plan, store.InMemory, PlanIndexes> = store.Table(),

  // Why each waiver was given, by plan, revision and violation. A plan's row is written whole at
  // every change, so these long texts are kept out of it. Only the plan says what's waived.
  pub reasons: store.Table<(Int, Int, Int), Reason> = store.Table(),
  pub last_number: Int = 0,  // A discarded plan's number isn't used again.
  pub reports: store.Table<Int, Report> = store.Table(),  // by number, from 1
  pub last_report: Int = 0,  // A retracted report's number isn't used again.
  pub fallback: Fallback? = none,  // from the last retraction, until there's a new report

  // Where each released plan ends when it's flown from its saved start, by its number. This only
  // makes `predict` quick. It isn't saved, so it's always this build's.
  flown_ends: store.Table<Int, Craft, store.Unsaved> = store.Table(),

  // How far the plans have been flown from each report, by its number, or by 0 for the mission's
  // start. This is unsaved too, and has the same purpose.
  predictions: store.Table<Int, Prediction, store.Unsaved> = store.Table(),
}

pub State is store.Tables

pub const database = saved_state.Database<State>.new()

// The numbers of the plans that may still change, in order.
pub fn State.unreleased(self) -> List<Int> {
  claim every number: Int {
    result.has(number) == (@plans.row(number)?.is_released() == false)
  }

  @plans.all_by(it => it.unreleased).keys()
}

// Every plan with a lower number has been released.
fn State.next_to_release(self) -> Int {
  claim @plans.row(result)?.is_released() == false or result == @last_number + 1
  claim every number: Int {
    number >= result or @plans.row(number)?.is_released() != false
  }

  @unreleased().min() else (@last_number + 1)
}

// What's proved of the stored data as a whole. It's true of a new store, and every change keeps it
// true. Nothing tests it as the server runs.
spec fn State.is_valid(self) -> Bool {
  @is_chained()
    and @is_checked()
    and @has_only_released_history()
    and @has_right_latest()
    and @has_sound_history()
    and every number: Int {
      if @plans.row(number) is not none { 1 <= number <= @last_number }
    }
}

// So every plan that's waiting, or is written later, follows on from the latest report.
spec fn State.has_only_released_history(self) -> Bool {
  1 <= @history_end() <= @last_number + 1
    and (every number: Int {
      if @is_history(number) { @plans.row(number)?.is_released() != false }
    })
    and every number: Int {
      if @reports.row(number) is some(report) { report.next_plan <= @history_end() }
    }
}

// The report that counts is the newest that isn't retracted.
spec fn State.has_right_latest(self) -> Bool {
  0 <= @latest_number() <= @last_report
    and (@latest_number() == 0
      or (@reports.row(@latest_number()) is some(latest) and latest.retraction is none))
    and every number: Int {
      if @reports.row(number) is some(report) {
        1 <= number <= @last_report
          and (number <= @latest_number() or report.retraction is not none)
      }
    }
}

// Every plan that may still be released has this build's findings. One that has been released keeps
// those that it was cleared on.
spec fn State.is_checked(self) -> Bool {
  every number: Int {
    if @plans.row(number) is some(plan) { plan.is_released() or plan.is_checked() }
  }
}

// No plan is released while an earlier one may still change.
spec fn State.is_released_in_order(self) -> Bool {
  every number: Int {
    if @plans.row(number)?.is_released() == true {
      every earlier: Int {
        earlier >= number or @plans.row(earlier)?.is_released() != false
      }
    }
  }
}

// Each answer in a plan that may still be released is from whoever holds its position now.
pub spec fn State.has_no_lapsed_answer(self) -> Bool {
  every number: Int {
    if @plans.row(number) is some(plan) and not plan.is_released() {
      every position: Position {
        if plan.answer_of(position) is some(answer) {
          @crew.row(answer.signed.member_id)?.position == position
        }
      }
    }
  }
}

pub proof fn new_state_is_valid() {
  claim State {}.is_valid() and State {}.has_no_lapsed_answer() and State {}.has_right_flights()
}

spec fn is_kept_or_struck(old_row: Plan?, row: Plan?, position: Position?) -> Bool {
  identical(row, old_row)
    or (old_row is some(old_plan)
      and row is some(plan)
      and position is some(struck)
      and plan.only_lacks_answer_of(struck, old_plan))
}

// Takes a member out of their position, along with the answers that they gave in it. Their waivers
// stand, and the next holder may withdraw them.
pub fn State.vacate(edit self, member_id: Str) {
  claim @crew.row(member_id) is none and @crew.differs_only_at(old @crew, member_id)
  claim every number: Int {
    is_kept_or_struck(
      (old @plans).row(number),
      @plans.row(number),
      (old @crew).row(member_id)?.position,
    )
  }

  claim every number: Int {
    if @plans.row(number) is some(plan)
        and not plan.is_released()
        and (old @crew).row(member_id) is some(seat) {
      plan.answer_of(seat.position) is none
    }
  }

  claim if (old self).is_valid() { @is_valid() }

  position = (@crew.get(member_id) else return).position
  @crew.remove(member_id)
  numbers = @unreleased()
  for done, number in numbers {
    invariant every other in numbers[..done] { @plans.row(other)?.answer_of(position) is none }

    if @plans.read(number, plan => plan.answer_of(position) is not none) == true {
      _ = @plans.update(number, plan => plan.strike_answer(position))
    }
  }

  proof history_stays_sound(old self, self)
  prove if (old self).is_chained() { @is_chained() }
}

pub State is saved_state.Stored {
  keeps_members = true

  // A revision's waivers end with it, so their reasons could never be read again.
  fn add_to_change(before: State, edit after: State, edit _tx: Tx) {
    _ = after.plans.all_changes(before.plans, (number, old_plan, plan) => {
      if old_plan is some(was) and plan?.revision != was.revision {
        _ = after.reasons.remove_range(:under((number, was.revision)))
      }

      true
    })
  }

  // This runs after every change, whichever route made it. If a rule is broken, nothing is saved.
  // state_rules.stet has the function that tests each.
  // - `keeps_rule`, with its `proved require`, also has the rule proved for every route, whatever
  //   was stored before.
  // - `guard_rule` only tests it. Those about starts and releases depend on what was stored before,
  //   so they're proved at the end, from facts about the whole store. The two about reasons aren't
  //   proved.
  fn rules(before: State, after: State, edit tx: Tx) {
    // A new table won't compile until it's listed here.
    State {
      crew: _,
      plans: _,
      reasons: _,
      last_number: _,
      reports: _,
      last_report: _,
      fallback: _,
      flown_ends: _,
      predictions: _,
    } = after

    // Where plans start.
    tx.guard_rule(
      "a plan starts where the preceding one ends",
      changed_plans_are_chained(before, after),
    )
    tx.guard_rule(
      "the waiting plans follow on from the latest report",
      waiting_plans_follow_report(before, after),
    )

    // Reports.
    reports_rule = tx.keeps_rule(
      "reports are numbered in order, and kept as they were made",
      reports_are_only_added_to(before, after),
    )
    proved require reports_rule

    // Positions and signatures.
    admin_rule =
      tx.keeps_rule("only an admin assigns positions", may_change_crew(before, after, tx.role))
    proved require admin_rule

    signature_rule = tx.keeps_rule(
      "people sign only for themselves, in a position that they hold",
      new_signatures_are_by(before, after, tx.user_id),
    )
    proved require signature_rule

    // Waivers' reasons.
    tx.guard_rule(
      "a reason comes and goes only with its waiver",
      reasons_follow_waivers(before, after),
    )
    tx.guard_rule(
      "a waiver comes and goes only with its reason",
      waivers_follow_reasons(before, after),
    )

    // Releases.
    finality_rule =
      tx.keeps_rule("a released plan never changes", released_plans_are_untouched(before, after))
    proved require finality_rule

    tx.guard_rule("plans are released in order", releases_are_in_order(before, after))

    is_checked = releases_are_checked(before, after)
    tx.guard_rule("a release rests on today's operating rules", is_checked)

    is_predicted = releases_are_predicted(before, after)
    tx.guard_rule("a release starts where this build predicts", is_predicted)

    is_agreed = releases_are_agreed(before, after)
    tx.guard_rule("a release has a yes from whoever now holds each affected position", is_agreed)

    warning_rule = tx.keeps_rule(
      "nothing is released while a warning is open",
      releases_wait_for_warnings(before, after),
    )
    proved require warning_rule

    // Numbers and revisions, which together never stand for two different plans.
    number_rule =
      tx.keeps_rule("a plan's number is never used again", new_numbers_are_unused(before, after))
    proved require number_rule

    revision_rule =
      tx.keeps_rule("a revision stands for one exact plan", revisions_are_exact(before, after))
    proved require revision_rule

    // Every change keeps these facts about the whole store true. The `if` leaves out only the tests
    // that break a rule on purpose. These lines use the results from above, since a call here would
    // also have to be proved to return.
    if not tx.skips_proof {
      proved require if before.is_valid() { after.is_valid() }
      proved require if before.is_valid() { is_checked }
      proved require if before.is_valid() and before.is_released_in_order() {
        after.is_released_in_order()
      }

      proved require if before.has_no_lapsed_answer() { after.has_no_lapsed_answer() }
      proved require if before.has_no_lapsed_answer() { is_agreed }

      proof flights_stay_right(before, after)
      proved require if before.has_right_flights() { after.has_right_flights() }
      proved require if before.has_right_flights() {
        every number: Int {
          if after.plans.row(number) is some(plan)
              and plan.is_released()
              and before.plans.row(number)?.is_released() != true {
            plan.start.craft
              == predicted(before.plans, after.reported_in(after.latest_number()), number)
          }
        }
      }
    }
  }
}
