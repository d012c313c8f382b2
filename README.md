# Spacecraft command plan clearance

An HTTP service that steps through a spacecraft's command plan, finds broken operating rules, and
collects waivers before the final readiness poll.

A controller writes a plan of timed commands. Each violation goes to the specialist who owns its
rule, who corrects the plan or waives the violation. The flight director then polls every affected
position, and releases a fixed command list. Plans are flown back to back, so each is checked from
where the preceding one ends. A change to a plan, or to its start, makes a new *revision*, which has
no waivers and no poll.

A controller's telemetry *report* says what state the spacecraft was really in. The service flies the
rest of the released commands from there, and the next plan starts where that *forecast* ends. If the
forecast breaks a rule in seconds that weren't waived, the rule's owner gets a *warning*. Nothing is
released until the latest report's warnings are all acknowledged. Warnings have two limits:
- A controller can end a warning that its owner never saw. The latest report alone counts, so a newer
  one without the warning lets releases go on, even if it only comes after the bad seconds.
- A waived violation that gets deeper, but no longer, gives no warning. So there's none for a camera
  that was waived at −2 °C and is now forecast at −15 °C, in the same seconds.

Any controller may *retract* a mistaken report. "The latest report" is the newest that isn't
retracted, so the one before it counts again, with the acknowledgements that it had. It's too late
once a released plan depends on the mistake: if the plans released since would end in another state
without it, break a rule with no waiver, or affect a position that gave them no yes, the retraction
gets 409 `released_since`. That doesn't recall the plan, or tell that specialist. Send another report
then, for the same second or a later one. A mistyped time stands, so no report can be for an earlier one.

After an upgrade that changes the spacecraft, released plans and forecasts keep the ends that the old
build gave them. So a release gets 409 `report_needed` if this build, flying the released commands from
the latest report or else the mission's start, wouldn't reach the plan's start. A new report ends that,
and nothing else is blocked.

## Running it

    stet build
    ADMIN_NAME=admin ADMIN_PASSWORD='a long password' tmp/main

It listens on 127.0.0.1:8080 and saves to data/, unless you set HOST, PORT or DATA. In another
shell, seat a crew, and clear a plan that switches the camera on before it's warm:

```sh
url=127.0.0.1:8080
field() { python3 -c "import json, sys; print(json.load(sys.stdin)['$1'])"; }
enter() { curl -s $url/$1 --json '{"name": "'$2'", "password": "a long password"}'; }
as() { token=${!1}; shift; curl -s -w '\n' -H "Authorization: Bearer $token" "$@"; }

admin=$(enter login admin | field token)
for position in controller director power thermal guidance payload; do
  account=$(enter join $position)
  declare $position=$(field token <<<"$account")
  as admin -X PUT $url/crew/$(field id <<<"$account") --json '{"position": "'$position'"}'
done

as controller $url/plans --json '{"title": "First light", "duration": 1200, "commands": [
  {"at": 0, "action": "heater_on"}, {"at": 1, "action": "point_target"},
  {"at": 900, "action": "camera_on"}, {"at": 1050, "action": "take_image"}]}'
as thermal $url/inbox
as thermal $url/plans/1/waivers --json '{"revision": 1, "violation": 0, "reason": "Only 2 °C short."}'
as director $url/plans/1/poll --json '{"revision": 1}'
for position in power thermal guidance payload; do
  as $position $url/plans/1/answers --json '{"revision": 1, "vote": "yes"}'
done
as director $url/plans/1/release --json '{"revision": 1}'

# The camera turns out a degree colder than predicted.
as controller $url/telemetry --json '{"mission_time": 500, "craft": {"battery_joules": 667700,
  "camera_millicelsius": -11000, "pointing": "target", "slew_seconds_left": 0,
  "heater_on": true, "camera_on": false, "radio_on": false}}'
as thermal $url/telemetry/1/acknowledgements --json '{"rule": "cold_camera", "note": "Still safe."}'
```

**To replace the admin,** restart with an `ADMIN_NAME` that no account has, and an `ADMIN_PASSWORD`
for it. A start whose `ADMIN_NAME` adds an admin, or names a current one, makes them the only admin.
Every other admin becomes an ordinary account, in open sessions too. It keeps its signatures, and its
position until the new admin relieves it. Any other start leaves the admins alone, such as one that
names an ordinary account, or gives a new name a password that's too short. So check that the new
admin can log in and use `GET /crew`. A new `ADMIN_PASSWORD` alone changes nothing, so if the password
leaks, replace the admin.

**When memory is full.** From 5 MB short of 70% of its limit (`STET_MEMORY`, or else the machine's),
the server gives 507 to a new plan, a revision that adds commands, a waiver and a yes with a note. The
rest is kept so that a report, a retraction, a no and a waiver's withdrawal are still saved. One of
those that can't fit even so is refused whole, with 507 or 503:
- While it's being made, it has the room that's left below 75%, or about 1.4% of the limit if that's
  more. At 64 MB that's 3 to 8 MB, which may be too little for a report or a retraction that rechecks
  many plans with 2,000 violations each.
- From 75%, it can only add a few KB, and from about 77% nothing.

A refused one stops no release, so tell the director. Then raise `STET_MEMORY`, and send it again.

These shares count buffers and pages of code too, which come and go by a few MB. So a plan or a waiver
may be saved just after another got 507.

## Routes

| Route | Who | Body, and what it does |
|-|-|-|
| `POST /join`, `/login` | anyone | `name`, `password`. Returns `id` and `token`. `POST /logout` ends the session |
| `PUT /crew/:id` | admin | `position`. `DELETE` takes it away |
| `GET /crew` | admin, crew | Who holds each position |
| `POST /plans` | controller | `title`, `duration`, `commands`. Adds a plan after the last. The title can't be blank, or have a control character |
| `GET /plans`, `/plans/:number` | crew | The plans, or one with its violations, waivers and poll |
| `GET /plans/:number/steps` | crew | The spacecraft's state after each command |
| `PUT /plans/:number` | controller, or the owner of a rule it breaks | `revision`, `duration`, `commands` |
| `DELETE /plans/:number?revision=` | controller, director | Discards it |
| `GET /inbox` | crew | Your open violations and the polls that wait for you, and on each page your open `warnings` |
| `POST /plans/:number/waivers` | the rule's owner | `revision`, `violation`, `reason` |
| `DELETE /plans/:number/waivers/:violation?revision=` | the rule's owner | Withdraws the waiver |
| `POST /plans/:number/poll` | director | `revision`. Every violation has to be waived first |
| `POST /plans/:number/answers` | an affected position | `revision`, `vote` (`yes` or `no`), and an optional `note` |
| `POST /plans/:number/release` | director | `revision`. Returns the command list, in mission time |
| `GET /plans/:number/release` | crew | That list again |
| `POST /telemetry` | controller | `mission_time`, and the whole `craft` as that second begins. Returns the report, with its forecast's `end`, its `warnings` and the plans that it `rechecked` |
| `POST /telemetry/preview` | crew | The same body. Returns those three, and changes nothing |
| `GET /telemetry`, `/telemetry/:number` | crew | The `reports`, newest first, or one of them |
| `POST /telemetry/:number/acknowledgements` | the rule's owner | `rule`, `note`. Acknowledges a warning in the latest report |
| `POST /telemetry/:number/retraction` | controller | `reason`. Retracts the latest report, and returns it with a `retraction`: the `reason`, `signed` and the plans that this `rechecked` |

Times are whole seconds: `at`, `from` and `until` count from the plan's start, and `mission_time`
from the mission's. `/plans`, `/inbox` and `/telemetry` come in pages, so pass a page's `next` as
`?from=`. A refusal looks like `{"error": "stale_revision", "message": "…"}`. A write that's repeated
under the same `idempotency-key` header is only done once.

## The spacecraft

The commands are `heater_on`, `heater_off`, `camera_on`, `camera_off`, `take_image`, `radio_on`,
`radio_off`, `point_sun`, `point_earth` and `point_target`. The mission begins facing the Sun, with
everything off, a full battery and a camera at −20 °C.

- A slew to face somewhere else takes 120 seconds.
- The battery holds 720,000 J, and is supplied 200 W when settled on the Sun. The craft always draws
  40 W, and a slew adds 20, the camera 30, the heater 60 and the radio 80.
- The camera warms by 0.02 °C a second with the heater on, and otherwise cools by 0.01 °C. It stays
  between −20 and 60 °C.

| Rule | Owner | It's broken |
|-|-|-|
| `low_battery` | power | while the charge is under 30% |
| `flat_battery` | power | while there's no charge |
| `cold_camera` | thermal | while the camera is on below 0 °C |
| `hot_camera` | thermal | while the camera is over 40 °C |
| `slew_interrupted` | guidance | by each slew that begins during another |
| `image_off_target` | guidance | by each image taken when not settled on the target |
| `sun_in_camera` | payload | while the camera is on, facing the Sun or slewing |
| `image_camera_off` | payload | by each image taken with the camera off |
| `radio_off_earth` | comms | while the radio is on, and not settled on the Earth |

## How it's checked

**Proved of the checker,** for every script and starting state
- It skips over quiet stretches, yet flags exactly the seconds and rules that stepping through every
  second would, and ends in the same state. Each violation names its rule's owner.
- Each bad image or slew is a violation of its own, even in consecutive seconds. Each unbroken
  stretch of a bad condition is exactly one violation.
- In any second without a violation, the battery ends at 30% or more, and the camera at 40 °C or
  less. A camera that's on ends at 0 °C or more, and is settled away from the Sun. A radio that's on
  is settled on the Earth, an image has the camera on and settled on the target, and no slew is cut
  short.
- The affected positions are power, each violation's owner, and each specialist whose equipment is
  commanded or was left running, and nobody else. So a specialist is affected if their equipment runs
  at any time in the plan, going by the start that it's checked from. If a report or a retraction later
  shows other equipment running in a released plan, that specialist isn't polled.

These proofs share the spacecraft's numbers and commands, and the rules' conditions and owners, with
the checker. That those are as described above is only tested, by examples and against a separate model.

**Proved of making a report,** with the same numbers and rules
- Its forecast flies what's left of each released plan that ends after it, in order, and ends in the
  state that stepping through every second would.
- A rule gets a warning just if the forecast breaks it in a second that no violation of that rule in
  the released plan covers. That's one warning, for the rule's owner and unacknowledged, with the
  first such second and their exact number. Warnings are in order of time.
- `rechecked` has just the plans that got a new revision.

Which reports are refused, the order of `rechecked` and of warnings that tie, and that the routes make
a report or a preview in this way, are only tested.

**Proved of retracting a report,** with the same numbers and rules
- Only a controller can retract, and only the latest report.
- That's allowed just if no released plan depends on it. Flown from the earlier report's forecast (or
  the mission's start), the plans released since then have to end in the same state, and break no rule
  in a second that has no waiver. And if this build would then fly one of those released since the
  retracted report from another start, it has to have a yes from each position that it would affect.
- The report gains the reason and the signature, and is otherwise unchanged. A refusal changes nothing.
- Just the plans whose start changes get a new revision, and `rechecked` has just those.

Which refusal is given, the order of `rechecked`, and that the route retracts in this way, are only
tested.

**Proved of one plan**
- Writing, revising, discarding, waiving, withdrawing, polling, answering and releasing are each
  allowed just when the position, the revision and the plan's stage are right, and for a release,
  when the preceding plan is released, no warning is open and its start is the predicted one.
- A waiver is signed for the violation's owner, and waiving adds just that one, to the revision
  that was named. Nothing is polled or released with a violation that isn't waived.
- A release is signed for the director, and has a yes from every affected position.
- A plan has a command list only once it's released. That has exactly the plan's commands, in
  order, each at the plan's start plus its `at`, and so none falls outside the plan's own time.

That each route asks the plan about what its caller sent, and replies with the right thing, is only
tested.

**Proved of the stored data,** for every route, including any that's added
- Up to its release, each plan starts where the preceding one ends, and the first where the mission
  begins. The exception is the next plan after the latest report's forecast, which starts in the state
  that the forecast ends in.
- Up to its release, a plan's findings (violations, affected positions and end) are what the checker
  finds for its commands and its start.
- So each waiting plan is checked from the state that the latest forecast and all the commands since
  lead to. If no report counts, they lead from the mission's start. Each retraction checks this for
  itself, and is refused if it would break it.
- The report that counts is the newest that isn't retracted, and no open warning is from a retracted
  one. That inboxes show the open warnings, and that no other is shown there or blocks a release, is
  only tested.
- Nothing is released while the latest report has a warning that its owner hasn't acknowledged.
- Reports are numbered in order. None is removed, and none changes except to gain an acknowledgement
  or a retraction. A retracted one never changes, so a retraction is never reworded or undone.
- A plan gets a higher revision just when its commands, duration, start or findings change, and then
  has no waivers and no poll. So a change reaches every later plan whose start it moves, and no other.
- A plan's number is never used again, so a number and a revision never stand for two plans.
- Plans are released in order, and no route changes or removes a released one, not even a report.
- People sign only for themselves, in a position that they hold, and only an admin assigns those.
  Discarding a plan and withdrawing a waiver leave no signature, so this doesn't cover them.
- An unreleased plan has no answer from someone who has left the position, and each yes in a
  release is from the person who holds that position then.

These proofs trust the store's library, and trust sign-in to say who is calling. Most of the rules are
also checked on every write.

**Proved of an upgrade that changes the spacecraft or its rules:** the recheck at startup gives every
waiting plan this build's findings, starting from the saved end of the preceding plan or forecast. It
changes no plan that's released, or whose start and findings are the same. That the server runs it, and
that it leaves the reports alone, are only tested.

Until there's a new report, waiting plans may follow from a state that this build wouldn't predict. But
whatever ends were saved, no route releases a plan unless it starts in the state that this build reaches
by stepping through every second since the latest report, or the mission's start. That no other release
gets `report_needed` is only tested. The proofs above about stored starts, findings, the order of
releases and which report counts begin from an empty store, and don't reach across such an upgrade.

**Proved of reading plans and reports:** someone without a position gets the same refusal, whatever is
stored. That covers the one function through which the routes read them, and not writes or timing.
The crew's routes can read the store without it, and it's only tested that they show neither.

**Only checked on every write,** which is refused otherwise
- A waiver's reason is saved and withdrawn with it, and is never reworded.
- A report or a retraction is signed for a controller, and an acknowledgement for its warning's owner.

**Only tested**
- That the server accepts, refuses and shows what a plain model does, over generated requests. That
  includes waivers, polls, inboxes, command lists, reports, previews, acknowledgements and retractions.
- That no reply to someone without a position, even to a write, shows whether there's a plan or a
  report.
- That someone who has left isn't shown a plan or a report by repeating a write.
- That a revision's reasons are removed along with it.
- Who is an admin after each start, even one that's cut short, and that there's always one.
- That the built server, with its memory full of plans and waivers, still saves a report, a retraction,
  a no and a withdrawal.
- The limits on sizes and titles, paging, and that one person holds each position apart from controller.
- Races, crashes and a full disk, in simulation, and the largest plans and report, and its retraction,
  on the built server.
