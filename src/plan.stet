// One plan, on its way to release. Only this module can change one.
import json { Json }
import server/store
import ./craft { Craft, Snapshot }
import ./findings { affects_only, examine, Findings }
import ./position { Position, Signature }
import ./reason { Reason }
import ./refusals { Refusal }
import ./script { Script }

pub type Title = Text where 1 <= it.size <= 200

// A title that an earlier build saved may break this.
pub type NewTitle = Title
  where not it.is_blank() and every byte in it.bytes { byte >= 0x20 and byte != 0x7f },
    "must not be blank, or have a control character"

// Why the current revision was made: someone wrote its script, or its start or the checker changed.
pub type Cause = written | rechecked
pub Cause is Json

pub type Vote = yes | no
pub Vote is Json

pub data Answer { vote: Vote, note: Reason?, signed: Signature }
pub Answer is Json

pub data Poll { opened: Signature, answers: Map<Position, Answer> = Map() }

// A revision is one exact plan: one script, from one starting state, with one set of findings. Each
// request to change a plan names the revision that its sender saw, and is refused if there's a
// newer one.
pub type Plan {
  pub readonly title: Title,
  pub readonly revision: Int = 1,
  pub readonly cause: Cause = :written,
  pub readonly script: Script,
  pub readonly written: Signature,
  pub readonly start: Snapshot,
  pub readonly findings: Findings,
  // By the violation's id, which is its index in `findings`.
  pub readonly waivers: Map<Int, Signature> = Map(),
  pub readonly poll: Poll? = none,
  pub readonly released: Signature? = none,
}
  // A waiver is for one violation, and is signed by its owner.
  claim every id, signed in @waivers {
    0 <= id < @findings.violations.size and @findings.violations[id].owner == signed.position
  }

  // Nothing is polled, and so nothing is released, with a violation that isn't waived.
  claim @poll is none or every id in 0..@findings.violations.size { @waivers.has(id) }

  claim if @poll is some(poll) {
    every position, answer in poll.answers { answer.signed.position == position }
  }

  // A release is the director's, and has a yes from every affected position.
  claim if @released is some(signed) {
    signed.position is :director
      and @poll is some(poll)
      and every position in @findings.affected { poll.answers.get(position)?.vote == :yes }
  }

  claim every method {
    if (old self).is_released() { identical(self, old self) }
  }

  // A revision's number stands for one script from one start, and a new one begins with nothing
  // agreed.
  claim every method {
    if @revision == old @revision {
      @script == old @script and @start == old @start and @findings == old @findings
    } else {
      @revision > old @revision and @is_freshly_checked()
    }
  }

  // Nothing else makes a waiver, a release or an answer.
  claim every method except [waive] {
    every id, signed in @waivers { (old @waivers).get(id) == signed }
  }

  claim every method except [release] { @released == old @released }

  claim every method except [answer] {
    every position: Position {
      @answer_of(position) is none or @answer_of(position) == (old self).answer_of(position)
    }
  }

// The findings are this build's, and not those of one with another spacecraft or other rules.
pub fn Plan.is_checked(self) -> Bool { @findings == examine(@script, @start.craft) }

pub spec fn Plan.is_freshly_checked(self) -> Bool {
  @is_checked() and @waivers.is_empty() and @poll is none
}

// The plan can still change, and this is its current revision.
spec fn Plan.is_open_at(self, revision: Int) -> Bool { @released is none and revision == @revision }

pub Plan is store.Row
pub Plan is Equal

pub fn Plan.new(title: NewTitle, script: Script, start: Snapshot, by: Signature) -> Plan {
  claim if succeeds {
    result.script == script and result.start == start and result.is_freshly_checked()
  }

  claim succeeds == (by.position is :controller)

  if by.position is not :controller { fail Refusal.wrong_position }
  Plan { title, script, written: by, start, findings: examine(script, start.craft) }
}

// Where the next plan starts.
pub fn Plan.end(self) -> Snapshot {
  claim result.mission_time == @start.mission_time + @script.duration
  claim result.craft == @findings.end

  Snapshot { mission_time: @start.mission_time + @script.duration, craft: @findings.end }
}

pub fn Plan.is_released(self) -> Bool { @released is not none }

fn Plan.check_current(self, revision: Int) {
  if @is_released() { fail Refusal.released }
  if revision != @revision { fail Refusal.stale_revision }
}

fn Plan.breaks_rule_of(self, position: Position) -> Bool {
  @findings.violations.any(violation => violation.owner == position)
}

// A controller may revise a plan, and a specialist may correct one that breaks a rule of theirs.
// Sending the same script again changes nothing.
pub fn Plan.revise(edit self, revision: Int, take script: Script, by: Signature) {
  claim succeeds
    == ((old self).is_open_at(revision)
      and (by.position is :controller
        or any violation in (old @findings).violations { violation.owner == by.position }))

  claim if succeeds { @script == old script }
  claim if succeeds and old script != old @script {
    @written == by and @start == old @start and @title == old @title and @is_freshly_checked()
  } else {
    identical(self, old self)
  }

  @check_current(revision)
  if by.position is not :controller and not @breaks_rule_of(by.position) {
    fail Refusal.wrong_position
  }

  if script != @script { self = @next_revision(:written, script, by, @start) }
}

pub fn Plan.check_discard(self, revision: Int, by: Signature) {
  claim succeeds == (@is_open_at(revision) and by.position is :controller | :director)

  @check_current(revision)
  if by.position is not :controller | :director { fail Refusal.wrong_position }
}

// Checks the plan again, unless this build would find the same from the same start.
pub fn Plan.start_from(edit self, start: Snapshot) {
  require not @is_released()
  claim @start == start and @script == old @script and @is_checked()
  claim if start == old @start and (old self).is_checked() { identical(self, old self) }

  if start != @start or not @is_checked() {
    self = @next_revision(:rechecked, copy @script, @written, start)
  }
}

// This copies nothing but the title, so that whatever was agreed about the old revision is left
// behind.
fn Plan.next_revision(
  self,
  cause: Cause,
  take script: Script,
  written: Signature,
  start: Snapshot,
) -> Plan {
  findings = examine(script, start.craft)
  Plan { title: @title, revision: @revision + 1, cause, script, written, start, findings }
}

fn Plan.check_owner(self, violation_id: Int, by: Signature) {
  violation = @findings.violations.get(violation_id) else fail Refusal.no_such_violation
  if violation.owner != by.position { fail Refusal.wrong_position }
}

pub fn Plan.waive(edit self, revision: Int, violation_id: Int, by: Signature) {
  claim succeeds
    == ((old self).is_open_at(revision)
      and @findings.violations.get(violation_id)?.owner == by.position
      and not (old @waivers).has(violation_id))

  claim every id: Int {
    @waivers.get(id)
      == if succeeds and id == violation_id { some(by) } else { (old @waivers).get(id) }
  }

  @check_current(revision)
  @check_owner(violation_id, by)
  if @waivers.has(violation_id) { fail Refusal.already_waived }
  @waivers[violation_id] = by
}

// This ends any poll, since its answers relied on the waiver.
pub fn Plan.withdraw_waiver(edit self, revision: Int, violation_id: Int, by: Signature) {
  claim succeeds
    == ((old self).is_open_at(revision)
      and @findings.violations.get(violation_id)?.owner == by.position
      and (old @waivers).has(violation_id))

  claim every id: Int {
    @waivers.get(id) == if succeeds and id == violation_id { none } else { (old @waivers).get(id) }
  }

  claim if succeeds { @poll is none }

  @check_current(revision)
  @check_owner(violation_id, by)
  if not @waivers.has(violation_id) { fail Refusal.not_waived }
  _ = @waivers.swap_remove(violation_id)
  @poll = none
}

pub fn Plan.is_all_waived(self) -> Bool {
  every id in 0..@findings.violations.size { @waivers.has(id) }
}

pub fn Plan.open_poll(edit self, revision: Int, by: Signature) {
  claim succeeds
    == ((old self).is_open_at(revision)
      and by.position is :director
      and old @poll is none
      and every id in 0..@findings.violations.size { @waivers.has(id) })

  claim if succeeds {
    @poll is some(poll) and poll.opened == by and poll.answers.is_empty()
  }

  @check_current(revision)
  if by.position is not :director { fail Refusal.wrong_position }
  if @poll is not none { fail Refusal.poll_open }
  if not @is_all_waived() { fail Refusal.open_violations }
  @poll = Poll { opened: by }
}

// This replaces any answer that the position has already given.
pub fn Plan.answer(edit self, revision: Int, vote: Vote, note: Reason?, by: Signature) {
  claim succeeds
    == ((old self).is_open_at(revision)
      and @poll is not none
      and @findings.affected.has(by.position))
  claim every position: Position {
    @answer_of(position)
      == if succeeds and position == by.position {
        some(Answer { vote, note, signed: by })
      } else {
        (old self).answer_of(position)
      }
  }

  @check_current(revision)
  if not @findings.affected.has(by.position) { fail Refusal.not_polled }
  edit poll = @poll else fail Refusal.no_poll
  poll.answers[by.position] = Answer { vote, note, signed: by }
}

pub fn Plan.answer_of(self, position: Position) -> Answer? { (try @poll).answers.get(position) }

// This is the unreleased plan `was`, without any answer from this position.
pub spec fn Plan.only_lacks_answer_of(self, position: Position, was: Plan) -> Bool {
  (@title, @revision, @cause, @script, @written, @start, @findings)
      == (was.title, was.revision, was.cause, was.script, was.written, was.start, was.findings)
    and identical(@waivers, was.waivers)
    and @poll?.opened == was.poll?.opened
    and @released is none
    and was.released is none
    and every other: Position {
      @answer_of(other) == if other == position { none } else { was.answer_of(other) }
    }
}

// When a position changes hands, it's silent until its new holder answers.
pub fn Plan.strike_answer(edit self, position: Position) {
  require not @is_released()
  claim @only_lacks_answer_of(position, old self)

  if edit @poll is some(poll) { _ = poll.answers.swap_remove(position) }
}

// The affected positions that have said no, or nothing.
pub fn Plan.holdouts(self) -> List<Position> {
  @findings.affected.filter(position => @answer_of(position)?.vote != :yes)
}

// A released plan was polled from this start, or has a yes from each position that it would affect.
pub spec fn Plan.is_agreed_from(self, start: Craft) -> Bool {
  start == @start.craft
    or every position in examine(@script, start).affected { @answer_of(position)?.vote == :yes }
}

pub fn Plan.has_every_yes_from(self, start: Craft) -> Bool {
  claim result == @is_agreed_from(start)

  start == @start.craft
    or affects_only(@script, start, Position.all.filter(it => @answer_of(it)?.vote == :yes))
}

// What a release depends on, outside the plan itself.
pub data MissionStatus {
  // Until the preceding plan is released, the state that this one starts from could still change.
  is_preceding_released: Bool,
  has_open_warnings: Bool,
  predicted_start: Craft,
}

pub fn Plan.release(edit self, revision: Int, mission: MissionStatus, by: Signature) {
  claim succeeds
    == ((old self).is_open_at(revision)
      and by.position is :director
      and mission.is_preceding_released
      and not mission.has_open_warnings
      and @start.craft == mission.predicted_start
      and @poll is not none
      and every position in @findings.affected { @answer_of(position)?.vote == :yes })

  claim if succeeds { @released == by }
  claim (@revision, @written, @script) == (old @revision, old @written, old @script)
  claim identical(@waivers, old @waivers) and identical(@poll, old @poll)
  claim every position: Position { @answer_of(position) == (old self).answer_of(position) }

  @check_current(revision)
  if by.position is not :director { fail Refusal.wrong_position }
  if @poll is none { fail Refusal.no_poll }
  if not @holdouts().is_empty() { fail Refusal.not_ready }
  if not mission.is_preceding_released { fail Refusal.out_of_order }
  if mission.has_open_warnings { fail Refusal.open_warnings }
  if @start.craft != mission.predicted_start { fail Refusal.report_needed }
  @released = by
}

pub type Status = in_review | polling | released
pub Status is Json

pub fn Plan.status(self) -> Status {
  if @is_released() { :released } else if @poll is not none { :polling } else { :in_review }
}
