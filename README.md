# Satellite Predictions Without Jumps

A navigation receiver needs a few coefficients to work out where a satellite will be. This HTTP service
publishes them as short curves, called *spans*, and replaces future spans without making a receiver's
position jump. Three kinds of people use it:

- An [analyst](#for-analysts) uploads predicted positions. The service cuts them into spans and fits a
  polynomial to each, so that they meet each other and what's already released in both position and
  velocity. The result is a *draft*.
- A [duty officer](#for-duty-officers) previews a draft's errors and joins, and releases it. The officer
  also announces maneuvers, which withdraw spans until they're replaced.
- A [subscriber](#for-subscribers) fetches the released spans, and needn't sign in.

The last section says [what's proved and what's only tested](#whats-proved-and-whats-tested). NOTES.md
has the rules that must always hold, and the finer points that this page leaves out.

## Run it

This example needs `openssl`, `python3`, and `curl` 7.82 or later. Run it in one shell, with no data/
folder from an earlier run. First build the server, start it, and wait until it answers:

    stet build
    ANALYST=$(openssl rand -hex 16) OFFICER=$(openssl rand -hex 16)
    ANALYST_TOKENS=ann:$ANALYST OFFICER_TOKENS=otto:$OFFICER tmp/main &
    curl -s --retry 5 --retry-connrefused http://127.0.0.1:8080/healthz

Register a satellite, and upload six hours of a circular orbit:

    sat=http://127.0.0.1:8080/satellites/G07
    as() { token=$1; shift; curl -s -w '\n' -H "authorization: Bearer $token" "$@"; }
    as $OFFICER -X PUT $sat --json '{"tolerance":
      {"position_m": 0.05, "join_position_m": 0.001, "join_velocity_m_per_s": 0.0001}}'
    orbit() { python3 -c 'import json, math, sys; print(json.dumps([
      {"time": f"2040-01-01T{m // 60:02}:{m % 60:02}:00Z",
       "x": 26.56e6 * math.cos(m / 114.3), "y": 26.56e6 * math.sin(m / 114.3), "z": 0}
      for m in range(int(sys.argv[1]), int(sys.argv[2]) + 1, 5)]))' "$@"; }
    upload() { as $ANALYST $sat/drafts --json "$1" | cut -d'"' -f4; }
    id=$(upload '{"positions": '"$(orbit 0 360)"'}')

Preview the draft, release it, and fetch its first span as a subscriber would:

    as $OFFICER $sat/drafts/$id/preview
    as $OFFICER $sat/drafts/$id/release --json '{"revision": 1}'
    curl -s -w '\n' "$sat/spans?limit=1"

For a routine update, send the whole of the new prediction with `splice`, and the service finds its
place. This one runs from 01:02 to 09:02, and takes over at 02:00, where a released span ends:

    id=$(upload '{"splice": {}, "positions": '"$(orbit 62 542)"'}')
    as $OFFICER $sat/drafts/$id/preview
    as $OFFICER $sat/drafts/$id/release --json '{"revision": 2}'

Then announce a maneuver, see that the time after it is withdrawn, and stop the server:

    as $OFFICER $sat/maneuvers --json '{"start": "2040-01-01T03:00:00Z"}'
    curl -s -w '\n' "$sat/position?at=2040-01-01T03:30:00Z"
    kill $!

### Settings and the clock

`ANALYST_TOKENS` and `OFFICER_TOKENS` are lists of `name:token` pairs with commas between them, and
nobody may be in both. `HOST`, `PORT` and `DATA` default to 127.0.0.1, 8080 and the folder data/.

**Keep the server's clock synchronized,** as it decides which spans have begun. After one release or
withdrawal on a clock that's wrongly ahead, nothing can be released for that satellite for the time
before that date, even once the clock is right. No route undoes that. A clock that's set back by over a
minute can let a span that has begun be replaced.

## For everyone

A satellite's name is 1 to 64 capitals, digits and hyphens. In the tables below, `…` stands for
`/satellites/NAME`.

Positions are in meters, in any one Cartesian frame. Times are RFC 3339, and every day is taken to be
86,400 seconds long. Nothing is converted, and leap seconds aren't allowed for. A period includes its
start but not its end. Digits past the microsecond are dropped from any time but a position's.

A span or a draft counts as *begun* from a minute before its start, so that a change is saved before
anyone needs it. A span that has begun is never rewritten.

A refusal is `{"error": CODE, "message": …}`. A query parameter that a route in the tables doesn't take
gets 400 `bad_request`, with its name as `field`.

## For subscribers

| Route | What it does |
|-|-|
| `GET /satellites` | Lists the satellites and their tolerances |
| `GET …/spans?from=&limit=` | Gives the spans and the withdrawn periods from a time on |
| `GET …/position?at=` | Gives the position and the velocity at a time |

Leave out `from` or `at` to mean now. An empty one gets 400.

This is the example's page of spans, with its numbers shortened:

```json
{"revision": 2,
 "spans": [{"period": {"start": "2040-01-01T00:00:00.000Z", "end": "2040-01-01T02:00:00.000Z"},
            "usable_until": "2040-01-01T02:00:00.000Z",
            "x": [21427601.214, -6749324.060, …], "y": [12409419.288, 11654197.595, …], "z": [0, 0, …]}],
 "unavailable": [],
 "next": "2040-01-01T02:00:00.000Z"}
```

A page has 100 spans, or a `limit` of up to 1,000. If it has a `next`, pass that as `from` for more. If
`revision` changes between two pages, start again. Each entry in `unavailable` is a withdrawn `period`,
with the id of the `maneuver` that withdrew it.

**Using a span.** Its `x`, `y` and `z` are Chebyshev coefficients. Use it from its start until
`usable_until`, which is its end unless a maneuver has cut it short. For a time t, x is as follows, and
so are y and z:

```text
u = 2 (t - start) / (end - start) - 1
x(t) = x[0] T0(u) + x[1] T1(u) + …     where T0 = 1, T1 = u and Tk = 2 u Tk-1 - Tk-2
```

`/position` does that for you. Its `status` is `available`, with a `position` and a `velocity`, or else
`unavailable`, with the `reason` `withdrawn` or `not_released`.

## For all staff

Analysts and officers sign in with the header `authorization: Bearer TOKEN`. Either may use these routes:

| Route | What it does |
|-|-|
| `GET …/drafts?cursor=`, `GET …/drafts/ID` | Shows drafts, which are `open`, `released`, `discarded` or `voided` |
| `GET …/drafts/ID/preview` | Shows [what releasing an open draft would do](#previewing-and-releasing) |
| `DELETE …/drafts/ID` | Discards an open draft |
| `POST …/drafts/ID/restore` | Makes the satellite's most recently discarded draft open again. It takes no body |
| `GET …/maneuvers?cursor=` | Lists the maneuvers |

A list has up to 100 entries, newest first. If it has a `next`, pass that as `cursor` for more.

### Retrying a write

Send a write with an `idempotency-key` header. If it was saved, a repeat **within 7 days** gets the first
reply and changes nothing, even across a restart. Five minutes after that the key is forgotten, and a
repeat is a new request. So a maneuver would be announced again, and would withdraw its own replacement.
Those days go by the server's clock. A different request with a key that's in use gets 409 `key_reused`.

A key that was saved by an earlier version, which kept keys for a day, still lasts only that day. If the
server's memory was half full, a reply of over 2,000 bytes isn't kept. Its repeat still changes nothing,
but gets 409 `already_done`.

### Undoing a discard

A restored draft is just as it was uploaded. It isn't fitted or placed again, and the revision doesn't
change. There's no time limit, but its chance ends for good once another of the satellite's drafts is
discarded, **or a maneuver is announced that starts before the draft's end.** Drafts that were discarded
before the service had this route can't be restored.

After 404, the refusals are 409 `not_restorable`, for a draft that isn't discarded or whose chance has
gone, and then 409 `too_many_drafts` if 50 are open. A discarded draft doesn't count among those.

## For analysts

`POST …/drafts` fits a prediction, and saves it as an open draft. A draft that's out of tolerance is
saved too, so preview it to see whether it can be released. A satellite can have 50 open drafts.

| Field | What it is |
|-|-|
| `positions` | Up to 50,000 of `{"time", "x", "y", "z"}`, in order of time, with coordinates up to 10^10 m. The body may take 16 MiB |
| `span_seconds` | The usual length of a span, which is 7200 by default |
| `degree` | The degree of each curve, from 3 to 20, which is 10 by default |
| `splice` | If it's given, [the service chooses the draft's period](#splicing) |

**A position's time has to be in whole microseconds.** If a digit past the sixth decimal place isn't
zero, the upload gets 400, even if a splice would skip that position.

Without `splice`, a draft runs from its first position to its last. So to continue or replace released
spans, put those two on their boundaries.

Each span ends at the last position within `span_seconds`. An end that has too few positions for a curve,
or is under 1/(degree + 1) of the span before it, is added to that span. Positions have to be at most 1/N
of their span apart, where N is the greater of degree + 1 and degree² / 10, rounded up. That's 11 at
degree 10, 15 at degree 12 and 40 at degree 20. Sparser ones get 422 `too_sparse`, and the same N decides
whether an end has too few.

### The error between the positions

A curve can match every position and still be far off between them. So a preview gives each span a
`between_m`, which has to be within the satellite's `position_m`. If it's too large, shorter spans or more
positions are the usual cure.

It compares two least-squares curves through that span's positions alone, of the upload's degree and of
one degree more. It's the greatest distance between them at the times halfway between neighboring
positions. **It's an estimate, and no bound:** a smooth orbit that passes at 5 cm can be 18 cm off.

### Splicing

With `"splice": {"not_before": TIME}`, the draft starts no earlier than that time. With `"splice": {}`,
that time is 15 minutes after the upload. The draft is placed once, at the upload, and is then an
ordinary draft.

A *handover* is the end of a released span that's usable to its end, and a position is *free* if it isn't
strictly inside a released span. [Breaks](#previewing-and-releasing) are explained below.
- The start is the earliest handover, or free position with no short break before it, that's at or
  after `not_before` and doesn't count as begun. A handover may be before the first position by up to
  the time between the first two.
- The end is the latest start of a released span that's usable to its end, or free position with no
  short break after it. That start may be after the last position by up to the time between the last
  two.
- Positions outside that period are *skipped*. Where an end has no position, one is *borrowed* from the
  released curve. It counts as supplied, even for the tolerance, but not against the 50,000.
- If the draft's only problem would be `join_out_of_tolerance`, the later handovers are tried in order,
  up to 12 starts in all, and never past unavailable time. The first with no problem is taken.
  Otherwise the earliest draft is kept for the officer to see. **An update that's too far off at every
  handover still can't be released.**
- A borrowed position that's out of tolerance stops that waiting, since the draft then has
  `position_out_of_tolerance` too. If that happens, send the update again with a later `not_before`.
  `between_out_of_tolerance` stops it in the same way.
- The whole upload can get 422 `too_few_positions` or `out_of_order`, and then `nothing_to_splice` if
  there's no start before an end. Then the earliest draft can get `too_few_positions` or `too_sparse`.

A spliced draft has `"splice": {"skipped_before": COUNT, "skipped_after": COUNT, "borrowed": [TIMES]}`
in its preview and wherever it's shown.

## For duty officers

| Route | What it does |
|-|-|
| `PUT /satellites/NAME` | Registers a satellite, or changes its `tolerance` |
| `POST …/drafts/ID/release` | Releases a draft, given its preview's `revision` |
| `POST …/maneuvers` | Announces a maneuver, with a `start`, and perhaps an `end` and a `note` |

A tolerance has three limits. `position_m` is for a curve's error, and `join_position_m` and
`join_velocity_m_per_s` are for the jumps at a *join*, where one span meets the next.

### Previewing and releasing

This is the example's first preview, with its numbers and lists shortened:

```json
{"revision": 1,
 "problems": [],
 "tolerance": {"position_m": 0.05, "join_position_m": 0.001, "join_velocity_m_per_s": 0.0001},
 "spans": [{"period": {"start": "2040-01-01T00:00:00.000Z", "end": "2040-01-01T02:00:00.000Z"},
            "errors": {"positions": 25, "rms_m": 3.8e-7, "max_m": 6.5e-7,
                       "max_at": "2040-01-01T01:55:00.000Z", "between_m": 1.1e-6}}, …],
 "joins": [{"time": "2040-01-01T02:00:00.000Z", "position_m": 7.5e-9, "velocity_m_per_s": 9.1e-13}, …],
 "replaces": [], "gaps": [], "maneuvers": []}
```

`replaces` has the periods of the released spans that would go, and `gaps` has the time that would be
left with no span on either side of the draft.

A release gets 409 `satellite_changed` if the satellite has changed since the preview. Otherwise it gets
409 for the first of its `problems`, if it has any. Each has a `kind` and a `time`, in this order:

| Kind | What's wrong |
|-|-|
| `already_begun` | The draft has begun. It has to be released over a minute before it starts |
| `splits_span` | It starts or ends strictly inside a released span |
| `position_out_of_tolerance` | A curve is too far from a supplied position |
| `between_out_of_tolerance` | A span's [`between_m`](#the-error-between-the-positions) is too large, and `time` is the start of the first such span. It's only listed if the one above isn't |
| `join_out_of_tolerance` | The jump at a join is too large |
| `break_too_short` | It leaves a break of under 60 seconds, and `time` is the start of the earlier such break |
| `too_many_spans` | The satellite would have over 20,000 spans that haven't ended |

A *break* is the unavailable time, withdrawn or never released, between an end of a draft and the nearest
available time beyond it. A draft may leave one, with or without a maneuver, and no jump is measured
across it. But it has to last a minute, however close the curves are. An end has no break if it's inside
a released span, or has nothing available beyond it.

**It's for you to judge whether a draft allows for the `maneuvers` in its preview,** as they never refuse
a release. It lists each one that starts within the draft or the break before it, or at any earlier time
if nothing is available before it. It also lists each one whose withdrawn time the release would bring
back. They're in order of start, and then of announcement.

### Announcing a maneuver

A burn changes the orbit for good, so a maneuver withdraws every span from its `start` on. Give an `end`
if the released spans after that time are still right. It also voids the open drafts that reach past its
start. Withdrawn time is unavailable until a draft is released for it.

A span that it overlaps is withdrawn whole, unless that span has begun. Then its curve is kept, and it's
unavailable from the maneuver's start to its own end. Nothing can replace that part.

You can withdraw from now. A `start` that's past by 60 seconds or less counts as the time of the
announcement, and is saved and shown as that. An earlier one gets 409 `already_begun`, as does a maneuver
whose `end` isn't after the announcement.

## What's proved, and what's tested

`stet prove` checks the proofs, which cover every input, and `stet test --scripts` runs the tests.

Whether a span or a draft has begun goes by the server's clock when a change is decided. If the clock is
set back, all that starts by the satellite's last release or withdrawal still counts as begun.

**Proved of what every route saves,** including any route that's added later. src/rules.stet has the
exact terms.
- A satellite never has two spans for the same moment, whether or not they've ended.
- No span that has begun is changed, dropped or added. A span in use could still be replaced if a change
  takes over a minute to save, or if the clock is set back by over a minute.
- A span goes out only when its draft is released, and a draft is released only if its curves are
  within tolerance of every position in it, and no span's `between_m` is over the tolerance.
- A draft's curves, positions, period, `uploaded` and `splice` never change, even if it's discarded and
  restored.
- Each span that a release adds joins the spans on either side within tolerance, or else at least a
  minute is unavailable between them. This says nothing of a short break that was already there, or
  that a maneuver leaves.
- A maneuver withdraws the time from its start to its `end`, or if it has none, to the end of the last
  released span. Of each span that overlaps that time, it withdraws the rest too, or the whole if the
  span hasn't begun. Nothing else is ever withdrawn.
- No time is withdrawn that's already past, by the server's clock when the change is decided.
- Withdrawn time comes back just when a draft is released for it. Until then, it's recorded against each
  maneuver that withdrew it.
- A span only goes if a release replaces it or a maneuver withdraws it.
- A maneuver leaves no draft open or restorable that reaches past its start. A released or voided draft
  never changes, and nor does a maneuver.
- A discarded draft only changes by being restored. It has that chance just until another of its
  satellite's drafts is discarded, or a maneuver is announced that starts before the draft's end.
- Discarding and restoring change no satellite's tolerance, spans, withdrawals or revision.
- Every maneuver, and every change to a satellite's tolerance, live spans or withdrawals, raises its
  revision.

**Proved of the functions behind today's routes:**
- A time is available just if it's released and not withdrawn, and its position comes from the span
  that has it. It's reported as withdrawn just if it is.
- A page of spans has released spans with their own coefficients, in order, and leaves out none that's
  usable between `from` and `next`. Its `usable_until` and `unavailable` mark just the withdrawn time.
- An open draft whose positions, `between_m` and joins are within tolerance can be released, unless it
  has begun, splits a span, leaves a short break, would make over 20,000 spans or comes with the wrong
  revision. A maneuver of a registered satellite is accepted unless its start is over 60 seconds past, or
  its `end` isn't in the future. Either can still fail if it can't be saved.
- A maneuver is saved as it was given, except that a start that's past becomes the time of announcement.
- A draft that still has its chance is restored, unless 50 are open or the change can't be saved.
- A preview lists every maneuver whose withdrawn time its release would bring back. Which others it
  lists, and their order, are only tested.
- Without `splice`, a fit keeps every uploaded position. A splice keeps every one from its start to
  its end, inclusive, and counts those before and after. Any other position in it is from the curve of a
  span that no maneuver has cut short.
- Whichever start a splice takes, it isn't before `not_before`. When it's placed, it hasn't begun,
  splits no span and leaves no short break. That it takes the right start and end, or finds any, is only
  tested. So is the code that takes a splice from the request, through placing and fitting, to its draft.
- An upload's curves and positions are saved whole, and only if the satellite's revision hasn't changed
  since the upload read it. That it's read before the fit is only tested.
- No route but `/healthz` accepts a request until its query has been checked for unknown parameters.
  That covers any route that's added later, unless it streams. That the check knows the right names,
  refuses the rest and comes before any change is only tested.

**Where the proofs stop.** They take the store library at its word, and say nothing of a request that
panics. They hold for data that the routes have saved, starting from none, and aren't tested against
a store that was edited by other means. Reading a request, and writing the reply as JSON, are only
tested. So are counting spans against the quota, and the floating-point arithmetic that works out a
position, an error, a jump or `between_m`. The rules go by the saved tolerance and a draft's saved status.
That `PUT` saves the tolerance that it's given, and that `DELETE` marks a draft as discarded, are only
tested.

**Nothing bounds a curve's error between the supplied positions,** since `between_m` only estimates it.

**Checked on every write,** and not proved: only an officer changes a satellite or its ended spans.

**These are only tested:** the cutting and the fit, that a valid upload is accepted, sign-in and roles,
the preview's figures, paging of drafts and maneuvers, races, crashes and retries.
- src/model.tests compares the server with a plain model, through restarts and changes of the clock.
- src/begun.tests races changes with the start of a span.
- src/breaks.tests compares a preview's short break with what subscribers are told.
- src/placement.tests compares a splice's possible starts and its end with a plain model.
- src/retries.tests repeats every kind of write for up to 7 days.
- src/least_squares.tests compares `between_m` with curves that are fitted by another method.
- src/restoring.tests and src/between.tests start the server on data that earlier versions saved.
- test/receiver.py sends the largest uploads to the built server, including splices that try 12 starts,
  and compares its curves with the true orbit.
- src/smoothing.tests checks that between the supplied positions, bending a curve to meet its neighbor
  adds no more than about the tolerance to its error. It checks that the thinnest upload stays within
  5 cm, but only over a span of under a minute, where the error comes from rounding to millimeters.
