# Notes

## Open questions about the spec
None.

## Decided by the owner
- **What if a maneuver starts inside a span that has begun?** That span can't be rewritten, yet it
  will be wrong. Its curve is kept as it is, and it's unavailable from the maneuver's start to its own
  end. Nothing can replace that part.
- **Which spans does a maneuver affect?** A burn changes the orbit for good, so every span from its
  start on, unless the officer gives an end to the affected period.
- **When is a draft refused?** At release. One that's out of tolerance can still be uploaded, so that
  the officer can see its errors.
- **What is the tolerance?** An officer sets three for each satellite: a position's error, and the
  jumps in position and in velocity at a join.
- **May a draft leave a gap beside the released spans?** Yes, as around a burn. A gap isn't a join, so
  no jump is measured across it. The preview lists it, and it's unavailable. It needs no maneuver,
  but the break has to last a minute.
- **Must a curve be right between the supplied positions?** They can't settle its true error, so it's
  held to one estimate, `between_m`. An upload is also refused if they're too sparse for its degree.
- **Does a draft that's uploaded after a maneuver's announcement allow for it?** That's left to the
  officer. The preview lists the maneuvers that bear on it, but they never refuse a release.
- **How much notice do subscribers need?** A span counts as begun one minute before its start, so that
  a change is saved before then.
- **What if the server's clock is set back?** It only remembers the time of each satellite's last
  release or withdrawal. If it goes back by over a minute, a span that began after that lies ahead
  again, and can be replaced. And after a release or withdrawal on a clock that's wrongly ahead,
  nothing can be released for the time before that date.
- **Is a span's own start or end inside it?** No. "Inside a released span" means strictly inside.
- **May a maneuver leave a break of under a minute?** Yes, and it may stay.
- **Who may subscribe?** Anyone who can reach the service. Only staff sign in.
- **Which frame and time scale?** Meters in any one Cartesian frame, and UTC with every day 86,400
  seconds long. Nothing is converted, and leap seconds aren't allowed for.
- **Should a splice wait for a better join if only a borrowed position spoils its fit?** No. The
  earliest draft is kept, with `position_out_of_tolerance`, and the analyst can try a later `not_before`.
- **May a splice end at the start of a span that a maneuver has cut short?** Only if a position was
  supplied for that time, since none is borrowed from such a span.
- **What's the time of an upload that takes seconds to fit?** For a splice, it's when it's placed, just
  before the fit. Its `uploaded.at`, rule 9 and the default `not_before` go by that, so it may have
  begun by the time it's saved. Other drafts are stamped when they're saved.
- **May a discarded draft be restored after a maneuver that it reaches past?** No, by rule 6. A maneuver
  that would have voided it, had it been open, ends its chance, and it's still shown as `discarded`.
- **Must a restored draft show who discarded or restored it?** No.

## Rules that must always hold
The code's comments cite these by number.
1. I'm never given two spans of one satellite for the same moment.
2. Once a span has begun, its times and coefficients never change.
3. No draft is released unless every position that I supplied from its start to its end, inclusive, and
   every span's `between_m`, is within the tolerance. Only a splice skips any, and it counts them all.
4. No release makes my receiver jump by more than the tolerance, unless the satellite is unavailable
   for at least a minute in between.
5. A withdrawn period is reported as unavailable until a replacement for it is released. Any other time
   that's released is available to me, from the span that has it.
6. A draft that was uploaded before a maneuver was announced never covers the time after its start.
7. Only a duty officer changes what subscribers get, and never by discarding or restoring a draft.
8. No preview leaves out a maneuver whose withdrawn time its release would bring back.
9. A spliced draft never starts before `not_before`. As things stand at its upload, it hasn't begun,
   splits no span and leaves no short break.
10. No position is ever borrowed from a span that a maneuver has cut short.
11. A restored draft has exactly the positions and curves that it had at its upload, and a released or
    voided draft never changes at all.
12. A write that I retry with its key within 7 days happens only once. A key that an earlier version
    saved lasts only a day.
13. A maneuver never withdraws time that was already past when it was announced.

## Other rules
- A draft that starts within a minute can't be released, even into time that has no span.
- A position on a join has to be within tolerance of both curves. A value that equals the tolerance is
  within it.
- A new tolerance applies to later releases. Released spans aren't measured again.
- A draft's curves are fixed at its upload. If a neighbor is released after that, upload it again to
  blend into it.
- A draft's spans are blended into each other and its neighbors only if that keeps every curve within
  the position tolerance of the one fitted alone, plus that one's own error. Otherwise each is fitted
  alone, and the preview shows the jumps. This goes by the tolerance at the upload.
- An upload gets 409 if its satellite changes while it's being fitted, and has to be sent again.
- A span needn't meet the one before it if at least the last minute before it is unavailable.
- Breaks of under a minute that are already in the data stay, and a maneuver can still leave one. A
  draft that starts or ends at one is refused, even if it only replaces the span that's there. The
  break has to be filled, or lengthened by another maneuver.
- An upload of fewer than degree + 2 positions gets `too_few_positions`, and not `too_sparse`. Its
  message gives the number that one span really needs, such as 41 at degree 20.
- A caller who may not use a route gets 401 or 403, whatever the query. An empty `cursor` asks for the
  first page.
- A caller can have 700,000 idempotency keys at a time, and gets 429 for another. If memory was half
  full, a reply of over 2,000 bytes isn't kept, and its repeat gets 409 `already_done`.
- A `splice` or a `not_before` that's null counts as left out, as a maneuver's `end` does.
- A borrowed position counts among a span's `positions` in the preview's errors.
- A later start that can't be fitted still counts as one of a splice's 12.
- A maneuver can't be canceled. To undo one, upload and release the old prediction again.
- Withdrawn time that's never replaced stays withdrawn, even once it's past. Ended spans are kept for
  good.
- A closed draft keeps who uploaded and closed it, and has no preview. Its positions are kept only
  while it can be restored.
- A draft can be restored even if it has begun, though it then can't be released.
- A maneuver keeps a span that starts within a minute, as it does one that has begun.
- If the clock is set back, time up to a satellite's last release or withdrawal still counts as begun.
  A maneuver withdraws the spans in that time too, though nothing can replace them. Rule 13 goes by the
  clock alone.
