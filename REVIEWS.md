# Reviews

## 2027-01-08, of d1e59e1
A second look at the same code, where the review below didn't go. It found one small bug. That review's
bug and its six questions are still open.

### Bug: a time's digits past the microsecond are dropped, so a position out of tolerance is released
**Input.** Register a satellite with README.md's tolerance, but with `position_m` 0.001. Upload with the
default options, preview and release. The positions are README.md's circle, unrounded, at times that
are given in nanoseconds:

    [{"time": f"2040-01-01T{m // 60:02}:{m % 60:02}:00.000000900Z",
      "x": 26.56e6 * math.cos((60 * m + 9e-7) / 6858),
      "y": 26.56e6 * math.sin((60 * m + 9e-7) / 6858), "z": 0} for m in range(0, 361, 5)]

**Right answer.** A refusal, or curves within 1 mm of each position at the time that was supplied, by
SPEC.md and rule 3. README.md accepts any RFC 3339 time, and gives no limit on its digits.

**What it did.** The preview had no problems and a `max_m` under 0.000001, and the release got 200. By
README.md's formula, the published curves are 3.5 mm from the supplied positions. With whole seconds,
they're within 0.001 mm.

It also goes the other way. Times that have been through a floating-point Julian date look like
`00:04:59.999999721Z`. Exact positions at such times got `position_out_of_tolerance`, with a `max_m` of
0.0016. The error is under 4 mm at this orbit's speed, so it matters little at a tolerance of 5 cm.

### For the owner to decide
Each of these was seen, and could hurt a user.
1. **A retry after a day is done again.** README.md calls a retry with an `idempotency-key` safe, and
   gives no time limit. Announce a maneuver with a key, and release its replacement. A repeat after 23
   hours changed nothing, but one after 25 hours withdrew the replacement.
2. **An officer can't withdraw "from now".** A maneuver whose `start` was the current second got 409
   `already_begun` 20 times out of 20. NOTES.md rules out a start in the past, so after an unplanned burn
   the officer has to pick a time a little ahead. Should a start that's just past count as now?
3. **A stalled save replaces a span that has begun,** as README.md warns. A release 63 s before the
   span's start took 80 s to save, and got 200. A subscriber who asked 5 s before the start was 5 km from
   one who asked after it. Also, no position was served for the last 20 s of the stall.
4. **On a full disk, maneuvers soon get 507 if the satellite has many spans,** and the spans stay
   available. With 2,000 spans, a discard, a release and one maneuver were saved, and the next nine
   maneuvers weren't. With 100 spans, all ten were.
5. **An open draft in old data isn't held to today's spacing.** The first version, c146073, accepted 22
   positions 5 minutes apart at degree 20. Today's program released that draft with no problem, 93 cm
   from the orbit between its positions. This only matters if such drafts are still open.

### What else was tried
It was on the built server, with slow and failing disk calls injected by strace. Items 1 and 4 ran on a
simulated clock and disk.
- Data from c146073 and 83bb359, each built, used and killed. Spans, drafts, maneuvers and retries were
  the same after the upgrade, and the rules on restoring and short breaks held. With a restorable draft
  in the data, the old programs refused to start, and nothing was lost.
- A maneuver whose write or sync fails, and then a restart and a retry. It was saved just once.
- 20,000 spans that have all ended since the last release, at degrees 3, 10 and 20. A scratch copy that
  allows past dates made that data. **This is a near miss:** a `PUT`, or a maneuver that withdraws
  nothing, took up to 0.5 s, against a CPU limit of 250 ms. The built server still accepted every one,
  even under load, but a simulation stopped the `PUT`. Archiving them all took about 0.1 s.
- 16,000 reads on 16 connections, each just after a release or a maneuver. None was stale.
- 100 uploads that raced a maneuver, and 20 keys that were each sent eight times at once.
- Times with offsets and in other forms, repeated fields and parameters, JSON that's cut short or
  doubled, odd text in a note, and malformed or overlapping lists of tokens.

Not tried: a real disk that fills up, and restoring from a backup.

## 2027-01-08, of aa4d6e6
One bug, in the fit. None was found in discarding and restoring. Times are on 2040-01-01, UTC, and the
tolerance is README.md's, with 5 cm for a position.

### Bug: a smooth orbit is released 1.19 m wrong, while its preview says 3 cm
**Input.** On a new satellite, upload 12 positions with the default options. They're 15 minutes apart
from 00:00 to 02:45, and rounded to millimeters. The orbit is a plain ellipse, like those of the two
eccentric Galileo satellites. With `t` in seconds from 00:00:

    def orbit(t, a=27.977e6, e=0.16):
        E = M = t * math.sqrt(3.986004418e14 / a**3)
        for _ in range(50): E = M + e * math.sin(E)
        return a * (math.cos(E) - e), a * math.sqrt(1 - e * e) * math.sin(E), 0

Preview it, release it, and get `/position?at=2040-01-01T00:04:00Z`.

**Right answer.** A refusal, or a position within 5 cm of `orbit(240)`. NOTES.md says that an upload is
refused if its positions are "too sparse for its degree to settle what lies between them". README.md,
as reviewed, said that "the thinnest upload of a smooth orbit in millimeters" is tested to stay within
5 cm, and this is such an upload. It does meet README.md's spacing of 1/N, and SPEC.md's rule on the
supplied positions, so the owner may have to change the first of those.

**What it did.** The upload got 201. The preview had no problems and a `max_m` of 0.032, and the release
got 200. The position was `available`, and 1.19 m from the orbit. The same period, with a position
every 7.5 minutes and `span_seconds` 9900, is refused with `position_out_of_tolerance`.

It isn't a lone case. With the defaults, 16 positions 10 minutes apart went out 24 cm wrong. Of 500
uploads at the thinnest spacing, over five orbits and five degrees, 273 were released, and 41 of those
were over 5 cm off. One was a GPS-like orbit, at 46 cm (degree 8, 10 positions 20 minutes apart). With
the defaults and a position every 5 or 10 minutes, that orbit stayed within 4 cm.

### For the owner to decide
Each of these was seen, and could hurt a user. All but the first are in README.md or NOTES.md.
1. **A mistaken query gets the position for now.** `/position?time=…`, or an empty `at=`, gets 200
   `available`, and the reply doesn't say what time it's for. Asking about an hour ahead gave a position
   some 14,000 km from the one wanted. An unknown field in a body gets 400. Should a query's?
2. **A maneuver ends the chance to restore,** even of a draft that's wholly after the maneuver's `end`.
   Discard 06:00 to 12:00, and announce 01:00 to 02:00. The restore gets `not_restorable`. This is
   NOTES.md's open question. It keeps rule 6, but the ticket names only another discard.
3. **An update that's 6 cm off at every handover can't be released,** though one that's 4 cm off can.
   With 00:00 to 12:00 released, service then ends at 12:00, unless the staff leave a break. Across a
   break from 12:00 to 12:05, a jump of 5 km was released.
4. **The prediction from before a burn can undo its withdrawal.** Release 00:00 to 12:00, announce 03:00,
   and splice the same positions again. The preview lists the maneuver but no problem, and it's released.
5. **A wrong clock does lasting harm.** After one withdrawal on a clock that was a year ahead, a draft
   five hours ahead of the right time got `already_begun`, and no route undoes that. Setting the clock
   back by three minutes let a span that had begun be moved by 5 km.
6. **A maneuver can leave a break of seconds.** The span after it then can't be replaced, and gets
   `break_too_short`.

### What else was tried
All of it was on the built server, but for item 5 above, which ran on a simulated clock.
- 17,500 random steps of uploading, splicing, releasing, discarding, restoring and announcing, with 27
  kills. Periods, refusals, previews and pages agreed with a model written for this review.
- Two weeks of routine splices, at three spacings. All 177 were released, and stayed within 2 cm.
- Spans that begin, are cut short and end on the real clock.
- The staff's routes with no token, a wrong one and each role. Keys repeated across a restart, and reused
  for another request. 200 races of a restore with a restore and a discard, or a release and a maneuver.
- 50,000 positions, 20,000 spans of degree 20, 50 of the largest drafts, and 32 such uploads at once. No
  single request took over 2 s. When memory ran low, a release, a discard and a maneuver still worked.
- The years 0 and 9999, steps of a microsecond, a leap second, and extreme numbers, names and cursors.
- A journal that's cut short or missing, a second server on the same data, a linked data folder, and one
  replaced while in use. The link worked, and the rest were refused with an error.

Not tried: a full disk, a save that stalls for a minute, and the old program's data.
