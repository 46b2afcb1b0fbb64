# Notes

## Open questions about the spec
None.

## Rules that must always hold
The code's comments cite these by number.
1. I'm never given two spans of one satellite for the same moment.
2. Once a span has begun, its times and coefficients never change.
3. No draft is released unless every position that I supplied from its start to its end, inclusive, and
   every span's `between_m`, is within the tolerance. Only a splice skips any, and it counts them all.
4. No release makes my receiver jump by more than the tolerance, unless the satellite is unavailable
   for at least a minute in between.
5. A withdrawn period is reported as unavailable until a replacement for it is released. Any other time
   that's released is available to me, from the span that has it.
6. A draft that was uploaded before a maneuver was announced never covers the time after its start.
7. Only a duty officer changes what subscribers get, and never by discarding or restoring a draft.
8. No preview leaves out a maneuver whose withdrawn time its release would bring back.
9. A spliced draft never starts before `not_before`. As things stand at its upload, it hasn't begun,
   splits no span and leaves no short break.
10. No position is ever borrowed from a span that a maneuver has cut short.
11. A restored draft has exactly the positions and curves that it had at its upload, and a released or
    voided draft never changes at all.
12. A write that I retry with its key within 7 days happens only once. A key that an earlier version
    saved lasts only a day.
13. A maneuver never withdraws time that was already past when it was announced.

## Other rules
These are the ones that neither SPEC.md nor README.md gives.

**Requests**
- A caller who may not use a route gets 401 or 403, whatever the query.
- An empty `cursor` asks for the first page. A null `splice`, `not_before` or maneuver's `end` counts as
  left out.
- A caller can have 700,000 idempotency keys at a time, and gets 429 for another.
- An upload without `splice` that can't be fitted gets its 422 even if its key was used for another
  request. A splice gets `key_reused` first.

**Tolerances**
- A value that equals the tolerance is within it. A position on a join has to be within tolerance of
  both curves.
- A new tolerance applies to later releases, and released spans aren't measured again. Every `PUT` raises
  the revision, even if the tolerance is the same.

**Uploads**
- A draft's spans are blended into each other and its neighbors only if that keeps every curve within
  the position tolerance of the one fitted alone, plus that one's own error. Otherwise each is fitted
  alone, and the preview shows the jumps. This goes by the tolerance and the neighbors at the upload, so
  to blend into a neighbor that's released later, upload the draft again.
- An upload gets 409 if its satellite changes while it's being fitted, and has to be sent again.
- An upload of fewer than degree + 2 positions gets `too_few_positions`, and not `too_sparse`. Its
  message gives the number that one span really needs, such as 41 at degree 20.
- A splice's time of upload is when it's placed, just before the fit. Its `uploaded.at`, rule 9 and the
  default `not_before` go by that, so it may have begun by the time it's saved. Other drafts are stamped
  when they're saved.
- A later start that can't be fitted still counts as one of a splice's 12.

**Drafts**
- A borrowed position counts among a span's `positions` in the preview's errors.
- A preview's `gaps` are incomplete for a draft that starts before the end of an archived span, and so
  can't be released. It lists none before the draft, and the one after it runs to the next span that isn't
  archived. A span is archived by the satellite's first release or withdrawal after its end.
- A closed draft keeps who uploaded and closed it, and has no preview. Its positions are kept only
  while it can be restored. One that has lost that chance is still shown as `discarded`.
- A restored draft doesn't show who discarded or restored it. It can be restored even if it has begun,
  though it then can't be released.

**Maneuvers**
- A maneuver can't be canceled. To undo one, upload and release the old prediction again.
- If several maneuvers withdraw a time, `/position` gives the one that was announced last.
- Withdrawn time that's never replaced stays withdrawn, even once it's past. Ended spans are kept for
  good.
- A maneuver can leave a break of under a minute, and older data may have one. It may stay, but a draft
  that starts or ends at it is refused, even if it only replaces the span that's there. The break has to
  be filled, or lengthened by another maneuver.
- If the clock is set back, a maneuver also withdraws the spans that lie ahead again but still count as
  begun, though nothing can replace them. Rule 13 goes by the clock alone.
