// The stored data, and the rules that every change to it has to pass.
import error
import json { Json }
import system
import server/saved_state { Tx }
import server/store
import ./access
import ./fit { Fit }
import ./period { Period, PublishableTime }
import ./rules
import ./span { Span, is_in_order }
import ./splicing { Splice }
import ./timeline { Timeline, includes, spans_never_overlap }
import ./tolerance { Tolerance }

const max_open_drafts = 50

// Only capitals are allowed, so that G07 and g07 can't be two satellites.
pub type SatelliteName = Text
  where 1 <= it.size <= 64 and it.bytes.all(byte => byte is 'A'..='Z' | '0'..='9' | '-')

// The revision goes up with each change to the tolerance or the timeline.
pub data Satellite { tolerance: Tolerance, timeline: Timeline, revision: Int }

// Who did something, and when.
pub data Stamp is Json { by: Text, at: Moment }

pub fn Stamp.of(tx: Tx) -> Stamp { Stamp { by: tx.user_id, at: tx.now } }

pub type DraftStatus = open | released | discarded | voided

pub data Draft {
  period: Period,
  uploaded: Stamp,
  status: DraftStatus = :open,
  closed: Stamp? = none,
  splice: Splice? = none,
}

fn Draft.closed_as(self, status: DraftStatus, stamp: Stamp) -> Draft {
  Draft { ..self, status, closed: stamp }
}

fn Draft.reopened(self) -> Draft { Draft { ..self, status: :open, closed: none } }

// `end` is when the released spans can be trusted again. Most maneuvers have none.
pub data Plan is Json { start: PublishableTime, end: PublishableTime? = none, note: Text? = none }
  where end is not some(time) or start < time, "must end after it starts"

pub data Maneuver { plan: Plan, announced: Stamp, withdrawn: Period? = none }

// Spans by their satellite and their end.
pub type Archive = store.Table<(Text, Moment), Span>

pub spec fn only_grew(before: Archive, after: Archive) -> Bool {
  every key: (Text, Moment) {
    before.row(key) is none or identical(before.row(key), after.row(key))
  }
}

// Saving a satellite only moves its ended spans out, and counts a revision.
pub spec fn is_saved_as(given: Satellite, saved: Satellite) -> Bool {
  identical(saved.tolerance, given.tolerance)
    and saved.revision == given.revision + 1
    and saved.timeline.changed_at == given.timeline.changed_at
    and saved.timeline.withdrawals == given.timeline.withdrawals
    and every span in saved.timeline.spans {
      includes(given.timeline.spans, span) and span.period.end > given.timeline.changed_at
    }
}

// Every key begins with a satellite's name.
pub type State {
  pub satellites: store.Table<Text, Satellite> = store.Table(),
  pub ended_spans: Archive = store.Table(),
  pub drafts: store.Table<(Text, Text), Draft> = store.Table(),
  pub fits: store.Table<(Text, Text), Fit> = store.Table(),  // of open and restorable drafts
  pub maneuvers: store.Table<(Text, Text), Maneuver> = store.Table(),

  // The id of the discarded draft that can still be restored. Its fit stays in `fits`, so that a
  // discard is small enough for the store's reserve, however large the draft.
  pub restorable: store.Table<Text, Text> = store.Table(),
}

// `fits` was once for open drafts alone. It keeps the name that it was saved under then, so that
// earlier data opens with no migration.
pub State is store.Tables { fits as "open_fits" }

pub const database = saved_state.Database<State>.new()

pub fn State.satellite(self, name: Str) -> Satellite { error.found(@satellites.get(name)) }

pub fn State.save_satellite(edit self, name: Str, take satellite: Satellite) {
  claim only_grew(old @ended_spans, @ended_spans)
  claim @satellites.differs_only_at(old @satellites, name)
  claim every span in (old satellite).timeline.spans { @has_span(name, span) }
  claim @satellites.row(name) is some(saved) and is_saved_as(old satellite, saved)
  claim every key: (Text, Moment) {
    if @ended_spans.row(key) is some(span) and (old @ended_spans).row(key) is none {
      key.0 == name
        and key.1 == span.period.end
        and key.1 <= (old satellite).timeline.changed_at
        and includes((old satellite).timeline.spans, span)
    }
  }

  claim every span: Span {
    rules.publishes(self, name, span)
      == (rules.is_archived(old @ended_spans, name, span)
        or includes((old satellite).timeline.spans, span))
  }

  claim if rules.archive_is_in_order(old @ended_spans, name)
      and rules.archive_precedes(old @ended_spans, name, (old satellite).timeline) {
    rules.spans_are_in_order(self, name)
  }

  proof spans_never_overlap(satellite.timeline)
  ended = satellite.timeline.take_ended()
  for done, span in ended {
    invariant every i in 0..done {
      @ended_spans.row((name, ended[i].period.end)) is some(kept) and identical(kept, ended[i])
    }

    @ended_spans.insert((name, span.period.end), span)
  }

  satellite.revision += 1
  @satellites.put(name, satellite)
}

// The first `limit` archived spans that end after a time.
pub fn State.archived_after(
  self,
  name: Str,
  time: Moment,
  limit: Size = system.no_limit,
) -> List<Span> {
  claim result.size <= limit
  claim if rules.archive_is_in_order(@ended_spans, name) {
    every span in result {
      rules.is_archived(@ended_spans, name, span) and span.period.end > time
    }
  }

  claim if rules.archive_is_in_order(@ended_spans, name) { is_in_order(result) }
  claim every span: Span {
    if rules.archive_is_in_order(@ended_spans, name)
        and rules.is_archived(@ended_spans, name, span)
        and span.period.end > time {
      includes(result, span)
        or (result.size >= limit
          and every found in result { found.period.end <= span.period.start })
    }
  }

  // This reads the keys too, since the proof goes by their order.
  rows = @ended_spans.all().under(name).after((name, time)).limit(limit).to_list()
  spec keys = rows.map(row => row.0)
  prove every key in keys { key.0 == name and key.1 > time }
  prove every i in 0..rows.size {
    identical(@ended_spans.row((name, keys[i].1)), some(rows[i].1))
  }

  prove every j in 0..keys.size {
    every i in 0..j { keys[i].1 < keys[j].1 }
  }

  prove every end: Moment {
    if end > time and @ended_spans.row((name, end)) is not none {
      (any key in keys { key.1 == end })
        or (keys.size >= limit and every key in keys { key.1 < end })
    }
  }

  rows.map(row => row.1)
}

// The first `limit` spans that end after `from`, whether or not they've been archived.
pub fn State.spans_from(
  self,
  name: Str,
  timeline: Timeline,
  from: Moment,
  limit: Size,
) -> List<Span> {
  claim result.size <= limit
  claim if rules.has_timeline(self, name, timeline) {
    is_in_order(result)
      and every span in result { rules.publishes(self, name, span) and span.period.end > from }
  }

  claim every span: Span {
    if rules.has_timeline(self, name, timeline)
        and rules.publishes(self, name, span)
        and span.period.end > from {
      includes(result, span)
        or (result.size == limit
          and every found in result { found.period.end <= span.period.start })
    }
  }

  proof spans_never_overlap(timeline)
  var spans = @archived_after(name, from, limit)
  first = timeline.spans.partition_point(span => span.period.end <= from)
  spans.extend(timeline.spans[first..].first_items(limit - spans.size))
  spans
}

// The last archived span that's over by a time.
pub fn State.last_archived_by(self, name: Str, time: Moment) -> Span? {
  claim if rules.archive_is_in_order(@ended_spans, name) and result is some(span) {
    rules.is_archived(@ended_spans, name, span) and span.period.end <= time
  }

  claim every end: Moment {
    if rules.archive_is_in_order(@ended_spans, name)
        and end <= time
        and @ended_spans.row((name, end)) is not none {
      result is some(span) and end <= span.period.end
    }
  }

  keys = @ended_spans.all().under(name).through((name, time)).reversed().limit(1).keys()
  @ended_spans.get(try keys.first())
}

pub fn State.draft(self, name: Str, id: Str) -> Draft { error.found(@drafts.get((name, id))) }

fn State.is_restorable(self, name: Str, id: Str) -> Bool { @restorable.get(name) == id }

// `drafts` has every draft that was ever uploaded, so it's quicker to go by those that have fits.
// They're the open ones, and the restorable one if there is one.
pub fn State.open_draft_ids(self, name: Str) -> List<Text> {
  claim every id: Text {
    result.has(id) == (@fits.row((name, id)) is not none and not rules.can_restore(self, name, id))
  }

  claim if rules.fits_match_drafts(self) {
    every id: Text { result.has(id) == rules.is_open(self, name, id) }
  }

  claim every j in 0..result.size {
    every i in 0..j { result[i] != result[j] }
  }

  with_fits = @fits.all().under(name).keys().map(key => key.1)
  prove every id in with_fits { @fits.row((name, id)) is not none }
  prove every id: Text {
    if @fits.row((name, id)) is not none { with_fits.has(id) }
  }

  with_fits.filter(id => not @is_restorable(name, id))
}

// This comes before any change that opens a draft.
fn State.check_room_for_draft(self, name: Str) {
  if @open_draft_ids(name).size >= max_open_drafts {
    fail error.conflict(
      "a satellite can have {max_open_drafts} open drafts",
      code: "too_many_drafts",
    )
  }
}

pub fn State.add_draft(edit self, name: Str, id: Str, draft: Draft, fit: Fit) {
  @check_room_for_draft(name)
  @drafts.insert((name, id), draft)
  @fits.insert((name, id), fit)
}

pub fn State.open_draft(self, name: Str, id: Str) -> Draft {
  draft = @draft(name, id)
  if draft.status is not :open {
    fail error.conflict("the draft was {draft.status}", code: "draft_closed")
  }

  draft
}

pub fn State.open_fit(self, name: Str, id: Str) -> Fit {
  _ = @open_draft(name, id)
  @fits.get((name, id)) else panic("an open draft has its fit")
}

// Marks an open draft as released or voided, which is final, and so drops its fit.
pub fn State.close_for_good(
  edit self,
  name: Str,
  id: Str,
  status: DraftStatus,
  stamp: Stamp,
) -> Draft {
  require status is :released | :voided

  closed = @open_draft(name, id).closed_as(status, stamp)
  @drafts.put((name, id), closed)
  @fits.remove((name, id))
  closed
}

// The draft keeps its fit, and takes the place of the one that was restorable.
pub fn State.discard_draft(edit self, name: Str, id: Str, stamp: Stamp) {
  @drafts.put((name, id), @open_draft(name, id).closed_as(:discarded, stamp))
  @forget_restorable(name)
  @restorable.put(name, id)
}

pub fn State.restore_draft(edit self, name: Str, id: Str) -> Draft {
  draft = @draft(name, id)
  if draft.status is not :discarded or not @is_restorable(name, id) {
    fail error.conflict(
      "only the draft that was last discarded can be restored, and not if it reaches past the start of a maneuver announced since",
      code: "not_restorable",
    )
  }

  @check_room_for_draft(name)
  restored = draft.reopened()
  @drafts.put((name, id), restored)
  @restorable.remove(name)
  restored
}

// Leaves a satellite's restorable draft discarded for good, if it has one.
pub fn State.forget_restorable(edit self, name: Str) {
  id = @restorable.get(name) else return
  @fits.remove((name, id))
  @restorable.remove(name)
}

fn State.has_span(self, name: Str, span: Span) -> Bool {
  @ended_spans.get((name, span.period.end)) == span
    or @satellites.read(name, satellite => satellite.timeline.spans.has(span)) == true
}

pub State is saved_state.Stored {
  fn rules(before: State, after: State, edit tx: Tx) {
    State { satellites, ended_spans, drafts, fits: _, maneuvers: _, restorable: _ } = after

    by_officer = tx.role == access.officer_role
      or (satellites.all_changes(before.satellites, (_, _, _) => false)
        and ended_spans.all_changes(before.ended_spans, (_, _, _) => false))
    tx.guard_rule("only a duty officer changes what subscribers get", by_officer)

    begun_stay = satellites.all_changes(before.satellites, (name, was, _) => {
      timeline = (was else return true).timeline
      timeline.spans.all(span => span.period.start > tx.now or after.has_span(name, span))
    })

    kept_begun = tx.keeps_rule("a span that has begun is never rewritten", begun_stay)
    proved require kept_begun

    only_added = ended_spans.all_old_rows(before.ended_spans, _ => false)
    kept_archive = tx.keeps_rule("an archived span never changes", only_added)
    proved require kept_archive

    closed_stay = drafts.all_changes(before.drafts, ((name, id), was, saved) => {
      draft = was else return true
      match draft.status {
        :open => true
        :discarded => before.is_restorable(name, id) and saved == draft.reopened()
        :released | :voided => false
      }
    })

    kept_closed = tx.keeps_rule("a closed draft only changes if its discard is undone", closed_stay)
    proved require kept_closed

    // These are proved and never run, so they cost a write nothing.
    if not tx.skips_proof {
      proved require if rules.is_valid(before) { rules.is_valid(after) }
      proved require rules.begun_spans_are_fixed(before, after, tx.now)
      proved require rules.time_of_change_is_kept(before, after, tx.now)
      proved require rules.drafts_are_fixed(before, after)
      proved require rules.discards_and_restores_are_private(before, after)
      proved require if rules.is_valid(before) { rules.last_discard_is_restorable(before, after) }
      proved require rules.releases_are_within_tolerance(before, after)
      proved require rules.spans_come_from_releases(before, after)
      proved require if rules.is_valid(before) { rules.no_span_is_lost(before, after) }
      proved require if rules.is_valid(before) { rules.receivers_never_jump(before, after) }
      proved require if rules.is_valid(before) { rules.new_joins_are_smooth(before, after) }
      proved require if rules.is_valid(before) {
        rules.withdrawals_last_until_replaced(before, after, tx.now)
      }

      proved require if rules.is_valid(before) {
        rules.past_is_never_withdrawn(before, after, tx.now)
      }

      proved require if rules.is_valid(before) { rules.maneuvers_void_drafts(before, after) }
      proved require rules.changes_raise_revision(before, after)
      proved require rules.maneuvers_are_fixed(before, after)
      proved require rules.withdrawals_keep_their_maneuvers(before, after)
    }
  }
}
