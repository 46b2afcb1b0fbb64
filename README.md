# Satellite Predictions Without Jumps

An HTTP service that publishes predicted satellite positions as short fitted curves. An analyst
uploads positions, and the service cuts them into spans and fits a polynomial to each, so that they
meet each other and what's already released in both position and velocity. A duty officer previews
the errors and joins, and releases the draft. A maneuver withdraws spans until they're replaced.

NOTES.md has the rules, and what was decided where SPEC.md is silent.

## Run it

    stet build
    ANALYST=$(openssl rand -hex 16) OFFICER=$(openssl rand -hex 16)
    ANALYST_TOKENS=ann:$ANALYST OFFICER_TOKENS=otto:$OFFICER tmp/main &

Each of those settings is a list of `name:token` pairs with commas between them, and nobody may be in
both. `HOST`, `PORT` and `DATA` default to 127.0.0.1, 8080 and the folder data/.

Keep the server's clock synchronized, as it decides which spans have begun. After one release or
withdrawal on a clock that's wrongly ahead, nothing can be released for that satellite for the time
before that date, even once the clock is right. No route undoes that. A clock that's set back by over a
minute can let a span that has begun be replaced.

Register a satellite, and upload six hours of a circular orbit:

    sat=http://127.0.0.1:8080/satellites/G07
    as() { token=$1; shift; curl -s -H "authorization: Bearer $token" "$@"; }
    as $OFFICER -X PUT $sat --json '{"tolerance":
      {"position_m": 0.05, "join_position_m": 0.001, "join_velocity_m_per_s": 0.0001}}'
    orbit() { python3 -c 'import json, math, sys; print(json.dumps([
      {"time": f"2040-01-01T{m // 60:02}:{m % 60:02}:00Z",
       "x": 26.56e6 * math.cos(m / 114.3), "y": 26.56e6 * math.sin(m / 114.3), "z": 0}
      for m in range(int(sys.argv[1]), int(sys.argv[2]) + 1, 5)]))' "$@"; }
    upload() { as $ANALYST $sat/drafts --json "$1" | cut -d'"' -f4; }
    id=$(upload '{"positions": '"$(orbit 0 360)"'}')

Preview it, release it and fetch it:

    as $OFFICER $sat/drafts/$id/preview
    as $OFFICER $sat/drafts/$id/release --json '{"revision": 1}'
    curl -s $sat/spans

For a routine update, send the whole of the new prediction with `splice`, and the service finds its
place. This one runs from 01:02 to 09:02, and takes over at 02:00, where a released span ends:

    id=$(upload '{"splice": {}, "positions": '"$(orbit 62 542)"'}')
    as $OFFICER $sat/drafts/$id/preview
    as $OFFICER $sat/drafts/$id/release --json '{"revision": 2}'

Then announce a maneuver:

    as $OFFICER $sat/maneuvers --json '{"start": "2040-01-01T03:00:00Z"}'
    curl -s "$sat/position?at=2040-01-01T03:30:00Z"

## Routes

All but the first two are below `/satellites/NAME`. A name is 1 to 64 capitals, digits and hyphens.
Times are RFC 3339, and a period includes its start but not its end. **A position's time has to be in
whole microseconds.** If a digit past the sixth decimal place isn't zero, the upload gets 400, even if a
splice would skip that position. Every other time in a request has those digits dropped.

| Route | Who | What it does |
|-|-|-|
| `GET /satellites` | anyone | Lists the satellites and their tolerances |
| `PUT /satellites/NAME` | officer | Registers one, or changes its `tolerance` |
| `GET /spans?from=&limit=` | anyone | Gives the `spans` and the withdrawn periods (`unavailable`) from a time on, by default now. Pass `next` as `from` for more. A page has 100 spans, or up to 1,000 |
| `GET /position?at=` | anyone | Its `status` is `available`, with a position and a velocity, or `unavailable`, with the reason `withdrawn` or `not_released` |
| `POST /drafts` | analyst | Fits `positions`, with an optional `span_seconds` (7200), `degree` (10, from 3 to 20) and `splice` |
| `GET /drafts?cursor=`, `GET /drafts/ID` | either role | Shows drafts, which are `open`, `released`, `discarded` or `voided` |
| `DELETE /drafts/ID` | either role | Discards an open draft |
| `POST /drafts/ID/restore` | either role | Makes the satellite's most recently discarded draft open again. It takes no body |
| `GET /drafts/ID/preview` | either role | Shows each span's errors, each join, what it replaces, the gaps that it leaves, the `maneuvers` that bear on it, and the `problems` that would refuse it |
| `POST /drafts/ID/release` | officer | Releases it, given the preview's `revision`. It gets 409 if there's a problem, or if the satellite has changed since |
| `POST /maneuvers` | officer | Withdraws the spans from `start` on, and voids the open drafts that reach past it. It may have a `note`, and an `end` after which the released spans are still right |
| `GET /maneuvers?cursor=` | either role | Lists the maneuvers |

A refusal is `{"error": CODE, "message": …}`. A query parameter that one of these routes doesn't take
gets 400 `bad_request`, with its name as `field`. So does an empty `at` or `from`, so leave those out to
mean now. If `revision` changes between two pages of spans, start again.

**Retrying.** Send a write with an `idempotency-key` header. If it was saved, a repeat **within 7 days**
gets the first reply and changes nothing, even across a restart. Five minutes after that the key is
forgotten, and a repeat is a new request. So a maneuver would be announced again, and would withdraw its
own replacement. Those days go by the server's clock. A key that was saved by an earlier version, which
kept keys for a day, still lasts only that day.

**Uploading.** Without `splice`, a draft runs from its first position to its last. So to continue or
replace released spans, put those two on their boundaries. It has to be released over a minute before
it starts. Each span ends at the last position within `span_seconds`. An end that has too few positions
for a curve, or is under 1/(degree + 1) of the span before it, is added to that span. Positions have to
be in order, and at most 1/N of their span apart, where N is the greater of degree + 1 and degree² /
10, rounded up. That's 11 at degree 10, 15 at degree 12 and 40 at degree 20. Sparser ones get 422
`too_sparse`, and the same N decides whether an end has too few. An upload has up to 50,000 positions
in 16 MiB, with coordinates up to 10^10 m. A satellite has up to 50 open drafts, and 20,000 spans that
haven't ended.

**Between the positions.** A curve can match every position and still be far off between them. So each
span's `errors` in a preview have `between_m`. It compares two least-squares curves through that span's
positions alone, of the upload's degree and of one degree more, and is the greatest distance between
them at the times halfway between neighboring positions. **It's an estimate, and no bound:** a smooth
orbit that passes at 5 cm can be 18 cm off. If a span's is over the satellite's current `position_m`,
the draft has the problem `between_out_of_tolerance`, whose `time` is the start of the first such span.
That's only listed if `position_out_of_tolerance` isn't. Shorter spans or more positions are the usual
cure.

**Splicing.** With `"splice": {"not_before": TIME}`, the service chooses the draft's period. With
`"splice": {}`, that time is 15 minutes after the upload. A *handover* is the end of a released span
that's usable to its end, and a position is *free* if it isn't strictly inside a released span.
- The start is the earliest handover, or free position with no short break before it, that's at or
  after `not_before` and doesn't count as begun. A handover may be before the first position by up to
  the time between the first two.
- The end is the latest start of a released span that's usable to its end, or free position with no
  short break after it. That start may be after the last position by up to the time between the last
  two.
- Positions outside that period are *skipped*. Where an end has no position, one is *borrowed* from the
  released curve. It counts as supplied, even for the tolerance, but not against the 50,000.
- If the draft's only problem would be `join_out_of_tolerance`, the later handovers are tried in order,
  up to 12 starts in all, and never past unavailable time. The first with no problem is taken.
  Otherwise the earliest draft is kept for the officer to see. **An update that's too far off at every
  handover still can't be released.**
- A borrowed position that's out of tolerance stops that waiting, since the draft then has
  `position_out_of_tolerance` too. If that happens, send the update again with a later `not_before`.
  `between_out_of_tolerance` stops it in the same way.
- The whole upload can get 422 `too_few_positions` or `out_of_order`, and then `nothing_to_splice` if
  there's no start before an end. Then the earliest draft can get `too_few_positions` or `too_sparse`.

A spliced draft has `"splice": {"skipped_before": COUNT, "skipped_after": COUNT, "borrowed": [TIMES]}`
in its preview and wherever it's shown. It's placed once, at the upload, and is then an ordinary draft.

**Undoing a discard.** A restored draft is just as it was uploaded. It isn't fitted or placed again,
and the revision doesn't change. There's no time limit, but its chance ends for good once another of the
satellite's drafts is discarded, **or a maneuver is announced that starts before the draft's end.**
Drafts that were discarded before the service had this route can't be restored. After 404, the refusals
are 409 `not_restorable`, for a draft that isn't discarded or whose chance has gone, and then 409
`too_many_drafts` if 50 are open. A discarded draft doesn't count among those.

**Withdrawing from now.** A maneuver's `start` that's past by 60 seconds or less counts as the time of
the announcement, and is saved and shown as that. An earlier one gets 409 `already_begun`, as does a
maneuver whose `end` isn't after the announcement.

**Breaks.** A break is the unavailable time, withdrawn or never released, between an end of a draft
and the nearest available time beyond it. One that's under 60 seconds is the problem `break_too_short`,
however close the curves are, and its `time` is the start of the earlier such break. An end doesn't
have that problem if it's inside a released span, or has nothing available beyond it.

**Maneuvers in a preview.** It lists each one that starts within the draft or the break before it, or
at any earlier time if nothing is available before it. It also lists each one whose withdrawn time the
release would bring back. They're in order of start, and then of announcement. They never refuse a
release, so it's for the officer to judge whether the draft allows for them.

**Using a span.** Its `x`, `y` and `z` are Chebyshev coefficients, in meters. For a time t from its
start until `usable_until`, which is its end unless a maneuver has cut it short:

    u = 2 (t - start) / (end - start) - 1
    x(t) = x[0] T0(u) + x[1] T1(u) + …     where T0 = 1, T1 = u and Tk = 2 u Tk-1 - Tk-2

## What's proved, and what's tested

Below, a span or a draft has *begun* from a minute before its start, by the server's clock when a change
is decided. If the clock is set back, all that starts by the satellite's last release or withdrawal
still counts as begun.

**Proved of what every route saves,** including any route that's added later. src/rules.stet has the
exact terms.
- A satellite never has two spans for the same moment, whether or not they've ended.
- No span that has begun is changed, dropped or added. A span in use could still be replaced if a change
  takes over a minute to save, or if the clock is set back by over a minute.
- A span goes out only when its draft is released, and a draft is released only if its curves are
  within tolerance of every position in it, and no span's `between_m` is over the tolerance.
- A draft's curves, positions, period, `uploaded` and `splice` never change, even if it's discarded and
  restored.
- Each span that a release adds joins the spans on either side within tolerance, or else at least a
  minute is unavailable between them. This says nothing of a short break that was already there, or
  that a maneuver leaves.
- A maneuver withdraws the time from its start to its `end`, or if it has none, to the end of the last
  released span. Of each span that overlaps that time, it withdraws the rest too, or the whole if the
  span hasn't begun. Nothing else is ever withdrawn.
- No time is withdrawn that's already past, by the server's clock when the change is decided.
- Withdrawn time comes back just when a draft is released for it. Until then, it's recorded against each
  maneuver that withdrew it.
- A span only goes if a release replaces it or a maneuver withdraws it.
- A maneuver leaves no draft open or restorable that reaches past its start. A released or voided draft
  never changes, and nor does a maneuver.
- A discarded draft only changes by being restored. It has that chance just until another of its
  satellite's drafts is discarded, or a maneuver is announced that starts before the draft's end.
- Discarding and restoring change no satellite's tolerance, spans, withdrawals or revision.
- Every maneuver, and every change to a satellite's tolerance, live spans or withdrawals, raises its
  revision.

**Proved of the functions behind today's routes:**
- A time is available just if it's released and not withdrawn, and its position comes from the span
  that has it. It's reported as withdrawn just if it is.
- A page of spans has released spans with their own coefficients, in order, and leaves out none that's
  usable between `from` and `next`. Its `usable_until` and `unavailable` mark just the withdrawn time.
- An open draft whose positions, `between_m` and joins are within tolerance can be released, unless it
  has begun, splits a span, leaves a short break, would make over 20,000 spans or comes with the wrong
  revision. A maneuver of a registered satellite is accepted unless its start is over 60 seconds past, or
  its `end` isn't in the future. Either can still fail if it can't be saved.
- A maneuver is saved as it was given, except that a start that's past becomes the time of announcement.
- A draft that still has its chance is restored, unless 50 are open or the change can't be saved.
  Counting the open drafts is only tested.
- A preview lists every maneuver whose withdrawn time its release would bring back. Which others it
  lists, and their order, are only tested.
- Without `splice`, a fit keeps every uploaded position. A splice keeps every one from its start to
  its end, inclusive, and counts those before and after. Any other position in it is from the curve of a
  span that no maneuver has cut short.
- Whichever start a splice takes, it isn't before `not_before`. When it's placed, it hasn't begun,
  splits no span and leaves no short break. That it takes the right start and end, or finds any, is only
  tested. So is the code that takes a splice from the request, through placing and fitting, to its draft.
- An upload's curves and positions are saved whole, and only if the satellite's revision hasn't changed
  since the upload read it. That it's read before the fit is only tested.
- No route but `/healthz` accepts a request until its query has been checked for unknown parameters.
  That covers any route that's added later, unless it streams. That the check knows the right names,
  refuses the rest and comes before any change is only tested.

**Where the proofs stop.** They take the store library at its word, and say nothing of a request that
panics. They hold for data that the routes have saved, starting from none, and aren't tested against
a store that was edited by other means. Reading a request, and writing the reply as JSON, are only
tested. So are counting spans against the quota, and the floating-point arithmetic that works out a
position, an error, a jump or `between_m`. The rules go by the saved tolerance and a draft's saved status.
That `PUT` saves the tolerance that it's given, and that `DELETE` marks a draft as discarded, are only
tested.

**Nothing bounds a curve's error between the supplied positions,** since `between_m` only estimates it.

**Checked on every write,** and not proved: only an officer changes a satellite or its ended spans.

**Only tested:** the cutting and the fit, that a valid upload is accepted, sign-in and roles, the
preview's figures, paging of drafts and maneuvers, races, crashes and retries. src/model.tests compares
the server with a plain model, through restarts and changes of the clock. src/begun.tests races changes
with the start of a span. src/breaks.tests compares a preview's short break with what subscribers are
told. src/placement.tests compares a splice's possible starts and its end with a plain model.
src/retries.tests repeats every kind of write for up to 7 days. src/least_squares.tests compares
`between_m` with curves that are fitted by another method. src/restoring.tests and src/between.tests
start the server on data that earlier versions saved.
test/receiver.py sends the largest uploads to the built server, including splices that try 12 starts,
and compares its curves with the true orbit. Between the supplied positions, blending is tested to add
no more than about the tolerance to a curve's error. The thinnest upload is tested to stay within 5 cm
only over a span of under a minute, where the error comes from rounding to millimeters.
