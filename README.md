# Spacecraft command plan clearance

This is an HTTP service that helps mission control decide whether a list of commands may be sent to a
made-up spacecraft. It steps through a *plan* of timed commands, and finds each *violation* of an
operating rule, such as using the camera before it's warm. The plan is *released* only when every
violation has been corrected or waived, and everyone whom the plan affects has said yes.

Each member of the *crew* holds one *position*, which an admin gives them. There may be several
controllers, but only one person holds each other position.

| Position | What its holder does |
|-|-|
| `controller` | Writes plans, and reports what the spacecraft really did. |
| `director` | Polls the affected positions, and releases the plan. |
| `power` | Looks after the battery. |
| `thermal` | Looks after the heater, and the camera's temperature. |
| `guidance` | Looks after where the spacecraft points. |
| `payload` | Looks after the camera. |
| `comms` | Looks after the radio. |

The last five are the *specialists*. Each owns some of the [rules](#the-spacecraft), and only a rule's
owner may waive a violation of it. A plan always affects power. It affects another specialist if it
commands their equipment, starts with that equipment in use, or breaks one of their rules.

## Clearing a plan

Build the server, and start it with a name and a password for its admin.

```sh
stet build
ADMIN_NAME=admin ADMIN_PASSWORD='a long password' tmp/main
```

It listens on 127.0.0.1:8080 and saves to data/, unless you set `HOST`, `PORT` or `DATA`. The example
expects a server with no data yet. Run it in another bash shell, with python3 and curl 7.82 or later.

**1. Seat a crew.** This makes an account for each position, named after it. Each of the seven replies
shows an account's `name` and its new `position`.

```bash
url=127.0.0.1:8080
field() { python3 -c "import json, sys; print(json.load(sys.stdin)['$1'])"; }
enter() { curl -s $url/$1 --json '{"name": "'$2'", "password": "a long password"}'; }
as() { token=${!1}; shift; curl -s -w '\n' -H "Authorization: Bearer $token" "$@"; }

admin=$(enter login admin | field token)
for position in controller director power thermal guidance payload comms; do
  account=$(enter join $position)
  declare $position=$(field token <<<"$account")
  as admin -X PUT $url/crew/$(field id <<<"$account") --json '{"position": "'$position'"}'
done
```

**2. Write a plan.** This one lasts 1,200 seconds, and switches the camera on before it's warm.

```bash
as controller $url/plans --json '{"title": "First light", "duration": 1200, "commands": [
  {"at": 0, "action": "heater_on"}, {"at": 1, "action": "point_target"},
  {"at": 900, "action": "camera_on"}, {"at": 1050, "action": "take_image"}]}'
```

The reply has `"number":1` and `"revision":1`. Under `violations` there's one, with `"id":0`, which is
`cold_camera` from second 900 until 1000. Its `owner` is thermal. The reply's `affected` lists the
positions that will be polled, which are power, thermal, guidance and payload.

**3. Waive the violation.** Thermal finds it in their inbox, and decides to accept it. The second reply
shows the violation again, now with a `waiver` that has the reason and who `signed` it.

```bash
as thermal $url/inbox
as thermal $url/plans/1/waivers --json '{"revision": 1, "violation": 0, "reason": "Only 2 °C short."}'
```

**4. Poll the crew.** The poll's `holdouts` are the four positions that haven't said yes. Silence counts
as no, so a release now is refused with `"error":"not_ready"`.

```bash
as director $url/plans/1/poll --json '{"revision": 1}'
as director $url/plans/1/release --json '{"revision": 1}'
```

**5. Answer, and release the plan.** Each yes takes a position out of `holdouts`, until that's `[]`.

```bash
for position in power thermal guidance payload; do
  as $position $url/plans/1/answers --json '{"revision": 1, "vote": "yes"}'
done
as director $url/plans/1/release --json '{"revision": 1}'
```

The last reply is the list to send to the spacecraft. It has the four `commands`, each with its
`mission_time`, and says who `released` it. That list can never change.

Plans are flown back to back, so the next one is checked from the state in which this one ends. A
change to a waiting plan, or to the state that it starts from, makes a new *revision*, which has no
waivers and no poll. That's why each request names the revision that its sender saw.

## When the spacecraft doesn't do as planned

A controller's telemetry *report* says what state the spacecraft was really in. The service flies the
rest of the released commands from there, and the next plan starts where that *forecast* ends. If the
forecast breaks a rule in seconds that weren't waived, the rule's owner gets a *warning*. Nothing is
released until the latest report's warnings are all acknowledged.

To go on with the example, say that the camera turns out a degree colder than planned.

```bash
as controller $url/telemetry --json '{"mission_time": 500, "craft": {"battery_joules": 667700,
  "camera_millicelsius": -11000, "pointing": "target", "slew_seconds_left": 0,
  "heater_on": true, "camera_on": false, "radio_on": false}}'
as thermal $url/telemetry/1/acknowledgements --json '{"rule": "cold_camera", "note": "Still safe."}'
```

The report's `warnings` show that `cold_camera` now lasts 50 `seconds` more than thermal waived, from
`mission_time` 1000. The second reply is that warning, with thermal's `acknowledgement`.

Warnings have two limits:
- A controller can end a warning that its owner never saw. The latest report alone counts, so a newer
  one without the warning lets releases go on, even if it only comes after the bad seconds.
- A waived violation that gets deeper, but no longer, gives no warning. So there's none for a camera
  that was waived at −2 °C and is now forecast at −15 °C, in the same seconds.

Any controller may *retract* a mistaken report. "The latest report" is the newest that isn't
retracted, so the one before it counts again, with the acknowledgements that it had. It's too late
once a released plan depends on the mistake: if the plans released since would end in another state
without it, break a rule with no waiver, or affect a position that gave them no yes, the retraction
gets 409 `released_since`. That doesn't recall the plan, or tell that specialist. Send another report
then, for the same second or a later one. A mistyped time stands, so no report can be for an earlier one.

## Routes

| Route | Who | Body, and what it does |
|-|-|-|
| `POST /join`, `/login` | anyone | `name`, `password`. Returns `id` and `token`. `POST /logout` ends the session |
| `PUT /crew/:id` | admin | `position`. `DELETE` takes it away |
| `GET /crew` | admin, crew | Who holds each position |
| `POST /plans` | controller | `title`, `duration`, `commands`. Adds a plan after the last. The title can't be blank, or have a control character |
| `GET /plans`, `/plans/:number` | crew | The plans, or one with its violations, waivers and poll |
| `GET /plans/:number/steps` | crew | The spacecraft's state after each command |
| `PUT /plans/:number` | controller, or the owner of a rule it breaks | `revision`, `duration`, `commands` |
| `DELETE /plans/:number?revision=` | controller, director | Discards it |
| `GET /inbox` | crew | Your open violations and the polls that wait for you, and on each page your open `warnings` |
| `POST /plans/:number/waivers` | the rule's owner | `revision`, `violation`, `reason` |
| `DELETE /plans/:number/waivers/:violation?revision=` | the rule's owner | Withdraws the waiver |
| `POST /plans/:number/poll` | director | `revision`. Every violation has to be waived first |
| `POST /plans/:number/answers` | an affected position | `revision`, `vote` (`yes` or `no`), and an optional `note` |
| `POST /plans/:number/release` | director | `revision`. Returns the command list, in mission time |
| `GET /plans/:number/release` | crew | That list again |
| `POST /telemetry` | controller | `mission_time`, and the whole `craft` as that second begins. Returns the report, with its forecast's `end`, its `warnings` and the plans that it `rechecked` |
| `POST /telemetry/preview` | crew | The same body. Returns those three, and changes nothing |
| `GET /telemetry`, `/telemetry/:number` | crew | The `reports`, newest first, or one of them |
| `POST /telemetry/:number/acknowledgements` | the rule's owner | `rule`, `note`. Acknowledges a warning in the latest report |
| `POST /telemetry/:number/retraction` | controller | `reason`. Retracts the latest report, and returns it with a `retraction`: the `reason`, `signed` and the plans that this `rechecked` |

Times are whole seconds: `at`, `from` and `until` count from the plan's start, and `mission_time`
from the mission's. `/plans`, `/inbox` and `/telemetry` come in pages, so pass a page's `next` as
`?from=`. A refusal looks like `{"error": "stale_revision", "message": "…"}`. A write that's repeated
under the same `idempotency-key` header is only done once. NOTES.md has the limits on sizes, and the
finer rules.

## The spacecraft

The commands are `heater_on`, `heater_off`, `camera_on`, `camera_off`, `take_image`, `radio_on`,
`radio_off`, `point_sun`, `point_earth` and `point_target`. The mission begins facing the Sun, with
everything off, a full battery and a camera at −20 °C.

- A *slew*, which is a turn to face somewhere else, takes 120 seconds.
- The battery holds 720,000 J, and is supplied 200 W when settled on the Sun. The craft always draws
  40 W, and a slew adds 20, the camera 30, the heater 60 and the radio 80.
- The camera warms by 0.02 °C a second with the heater on, and otherwise cools by 0.01 °C. It stays
  between −20 and 60 °C.

| Rule | Owner | It's broken |
|-|-|-|
| `low_battery` | power | while the charge is under 30% |
| `flat_battery` | power | while there's no charge |
| `cold_camera` | thermal | while the camera is on below 0 °C |
| `hot_camera` | thermal | while the camera is over 40 °C |
| `slew_interrupted` | guidance | by each slew that begins during another |
| `image_off_target` | guidance | by each image taken when not settled on the target |
| `sun_in_camera` | payload | while the camera is on, facing the Sun or slewing |
| `image_camera_off` | payload | by each image taken with the camera off |
| `radio_off_earth` | comms | while the radio is on, and not settled on the Earth |

## Looking after the server

### Replacing the admin

To replace the admin, restart with an `ADMIN_NAME` that no account has, and an `ADMIN_PASSWORD`
for it. A start whose `ADMIN_NAME` adds an admin, or names a current one, makes them the only admin.
Every other admin becomes an ordinary account, in open sessions too. It keeps its signatures, and its
position until the new admin relieves it. Any other start leaves the admins alone, such as one that
names an ordinary account, or gives a new name a password that's too short. So check that the new
admin can log in and use `GET /crew`. A new `ADMIN_PASSWORD` alone changes nothing, so if the password
leaks, replace the admin.

### When memory is full

From 5 MB short of 70% of its memory limit (`STET_MEMORY`, or else the machine's),
the server gives 507 to a new plan, a revision that adds commands, a waiver and a yes with a note. The
rest is kept so that a report, a retraction, a no and a waiver's withdrawal are still saved. One of
those that can't fit even so is refused whole, with 507 or 503:
- While it's being made, it has the room that's left below 75%, or about 1.4% of the limit if that's
  more. At 64 MB that's 3 to 8 MB, which may be too little for a report or a retraction that rechecks
  many plans with 2,000 violations each.
- From 75%, it can only add a few KB, and from about 77% nothing.

A refused one stops no release, so tell the director. Then raise `STET_MEMORY`, and send it again.

These shares count buffers and pages of code too, which come and go by a few MB. So a plan or a waiver
may be saved just after another got 507.

### Upgrading

As it starts, the server checks the waiting plans again, and gives a new revision to each whose
findings or start are now different. A released plan keeps its findings.

After an upgrade that changes the spacecraft, released plans and forecasts keep the ends that the old
build gave them. So a release gets 409 `report_needed` if this build, flying the released commands from
the latest report or else the mission's start, wouldn't reach the plan's start. A new report ends that,
and nothing else is blocked.

## What's proved

`stet prove --thorough` proves what's in this section. Anything else is
[only checked on every write](#whats-only-checked-on-every-write) or [only tested](#whats-only-tested).

### Checking a plan

These hold for every plan and starting state. They take the spacecraft's numbers and commands, and the
rules' conditions and owners, as the code gives them. So do the proofs about reports and retractions.
- The checker skips over quiet stretches, yet flags exactly the seconds and rules that stepping through
  every second would, and ends in the same state. Each violation names its rule's owner.
- Each bad image or slew is a violation of its own, even in consecutive seconds. Each unbroken
  stretch of a bad condition is exactly one violation.
- In any second without a violation, the battery ends at 30% or more, and the camera at 40 °C or
  less. A camera that's on ends at 0 °C or more, and is settled away from the Sun. A radio that's on
  is settled on the Earth, an image has the camera on and settled on the target, and no slew is cut
  short.
- The affected positions are power, each violation's owner, and each specialist whose equipment is
  commanded or was left running, and nobody else. So a specialist is affected if their equipment runs
  at any time in the plan, going by the start that it's checked from. If a report or a retraction later
  shows other equipment running in a released plan, that specialist isn't polled.

### Clearing one plan

- A plan lets itself be written, revised, discarded, waived, polled, answered or released, or a waiver
  be withdrawn, just when the position, the revision and the plan's stage are right. For a release, it
  also has to be told that the preceding plan is released, that no warning is open, and that its start
  is the predicted one.
- A waiver is signed for the violation's owner, and waiving adds just that one, to the revision
  that was named. Nothing is polled or released with a violation that isn't waived.
- A release is signed for the director, and has a yes from every affected position.
- A plan has a command list only once it's released. That has exactly the plan's commands, in
  order, each at the plan's start plus its `at`, and so none falls outside the plan's own time.

### Making a report

- The forecast flies what's left of each released plan that ends after the report, in order, and ends
  in the state that stepping through every second would.
- A rule gets a warning just if the forecast breaks it in a second that no violation of that rule in
  the released plan covers. That's one warning, for the rule's owner and unacknowledged, with the
  first such second and their exact number. Warnings are in order of time.
- `rechecked` has just the plans that got a new revision.

### Retracting a report

- Only a controller can retract, and only the latest report.
- That's allowed just if no released plan depends on it. Flown from the earlier report's forecast (or
  the mission's start), the plans released since then have to end in the same state, and break no rule
  in a second that has no waiver. And if this build would then fly one of those released since the
  retracted report from another start, it has to have a yes from each position that it would affect.
- The report gains the reason and the signature, and is otherwise unchanged. A refusal changes nothing.
- Just the plans whose start changes get a new revision, and `rechecked` has just those.

### The stored data

These hold for every route, including any that's added. The proofs trust the store's library, and
trust sign-in to say who is calling. Most of the rules are also checked on every write.
- Up to its release, each plan starts where the preceding one ends, and the first where the mission
  begins. The exception is the next plan after the latest report's forecast, which starts in the state
  that the forecast ends in.
- Up to its release, a plan's findings (violations, affected positions and end) are what the checker
  finds for its commands and its start.
- So each waiting plan is checked from the state that the latest forecast and all the commands since
  lead to. If no report counts, they lead from the mission's start. Each retraction checks this for
  itself, and is refused if it would break it.
- The report that counts is the newest that isn't retracted, and no open warning is from a retracted
  one.
- Nothing is released while the latest report has a warning that its owner hasn't acknowledged.
- Reports are numbered in order. None is removed, and none changes except to gain an acknowledgement
  or a retraction. A retracted one never changes, so a retraction is never reworded or undone.
- A plan gets a higher revision just when its commands, duration, start or findings change, and then
  has no waivers and no poll. So a change reaches every later plan whose start it moves, and no other.
- A plan's number is never used again, so a number and a revision never stand for two plans.
- Plans are released in order, and no route changes or removes a released one, not even a report.
- People sign only for themselves, in a position that they hold, and only an admin assigns those.
  Discarding a plan and withdrawing a waiver leave no signature, so this doesn't cover them.
- An unreleased plan has no answer from someone who has left the position, and each yes in a
  release is from the person who holds that position then.

### After an upgrade that changes the spacecraft or its rules

The proofs above about stored starts, findings, answers, the order of releases and which report counts
begin from an empty store, and don't reach across such an upgrade. These two do:
- The recheck at startup gives every waiting plan this build's findings. It changes no plan that's
  released, or whose start and findings are the same. If the earlier build kept the plans back to back
  and released them in order, each waiting plan starts from the saved end of the preceding plan or
  forecast.
- Whatever ends were saved, no route releases a plan unless it starts in the state that this build
  reaches by stepping through every second since the latest report, or the mission's start.

### Reading plans and reports

Someone without a position gets the same refusal, whatever is stored. That covers the one function
through which the routes read plans and reports, and not writes, timing or the routes under `/crew`.

## What's only checked on every write

These aren't proved, but a write that would break one is refused.
- A waiver's reason is saved and withdrawn with it, and is never reworded.
- A report or a retraction is signed for a controller, and an acknowledgement for its warning's owner.

## What's only tested

`stet test --thorough --scripts` runs the tests, apart from the one that fills a real server's memory,
which is `slow/run.sh`. None of the following is proved.

- **The spacecraft.** Its numbers and commands, and the rules' conditions and owners, are as described
  above. Examples and a separate model test that.
- **The routes.** Each passes on what its caller sent, makes a report, a preview or a retraction in the
  way that's proved, and replies with the right thing. Generated requests compare what the server
  accepts, refuses and shows with a plain model.
- **Reports and retractions.** The right reports are refused, a retraction gets the right refusal, and
  `rechecked` and warnings that tie are in the right order.
- **Inboxes and warnings.** An inbox shows its owner's open violations, polls and warnings. No other
  warning is shown there, or blocks a release.
- **Upgrades.** The server runs the recheck as it starts, and that leaves the reports alone. A release
  from the predicted start doesn't get `report_needed`.
- **Outsiders.** No reply to someone without a position, even to a write or from `/crew`, shows whether
  there's a plan or a report. Someone who has left isn't shown one by repeating a write.
- **Accounts.** Each start leaves the right admin, even if it's cut short, and there's always one.
  Logging out ends just that session. A signature shows its signer's name, and one person holds each
  position apart from controller.
- **Limits.** The limits on sizes and titles are kept, and lists come in pages. A revision's reasons are
  removed along with it.
- **Full memory.** A full server refuses what's listed above, and still saves a report, a retraction,
  a no and a withdrawal.
- **Races and failures.** The server keeps its rules through races, crashes and a full disk, in
  simulation.
- **Size.** The built server handles the largest plans, the largest report and its retraction.
