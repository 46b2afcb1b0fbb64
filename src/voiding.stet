// What a maneuver does to the drafts that were uploaded before it.
import ./rules
import ./state { Draft, Stamp, State }

// An open draft may have been predicted without the maneuver, so it can't cover the time after it.
// Nor can one that's restored later (rule 6).
pub fn void_drafts(edit state: State, name: Str, start: Moment, stamp: Stamp) {
  claim if rules.fits_match_drafts(old state) { succeeds and rules.fits_match_drafts(state) }
  claim only_voids(old state, state, name, start)
  claim if succeeds {
    every id: Text {
      if state.fits.row((name, id)) is not none {
        state.drafts.row((name, id)) is some(draft) and draft.period.end <= start
      }
    }
  }

  if state.restorable.get(name) is some(id) and state.draft(name, id).period.end > start {
    state.forget_restorable(name)
  }

  ids = state.open_draft_ids(name)
  for done, id in ids {
    invariant if rules.fits_match_drafts(old state) { rules.fits_match_drafts(state) }
    invariant only_voids(old state, state, name, start)
    invariant every other: Text {
      if state.fits.row((name, other)) is not none {
        (any i in done..ids.size { ids[i] == other })
          or (state.drafts.row((name, other)) is some(draft) and draft.period.end <= start)
      }
    }

    invariant every i in done..ids.size {
      if rules.fits_match_drafts(old state) { rules.is_open(state, name, ids[i]) }
    }

    if state.draft(name, id).period.end > start {
      _ = state.close_for_good(name, id, :voided, stamp)
    }
  }
}

// The only drafts that changed were this satellite's, and reached past the start. Each was open and
// is voided, or can no longer be restored.
pub spec fn only_voids(before: State, after: State, name: Str, start: Moment) -> Bool {
  every key: (Text, Text) {
    is_unchanged = identical(after.drafts.row(key), before.drafts.row(key))
      and identical(after.fits.row(key), before.fits.row(key))
      and rules.can_restore(after, key.0, key.1) == rules.can_restore(before, key.0, key.1)
    is_unchanged
      or (key.0 == name
        and before.drafts.row(key) is some(was)
        and was.period.end > start
        and after.drafts.row(key) is some(draft)
        and after.fits.row(key) is none
        and not rules.can_restore(after, name, key.1)
        and if rules.can_restore(before, name, key.1) {
          draft == was
        } else {
          was.status is :open and draft == Draft { ..was, status: :voided, closed: draft.closed }
        })
  }
}
