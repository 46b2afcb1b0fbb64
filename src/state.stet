// The stored data, and the rules that every change to it has to pass.
import error
import json { Json }
import server/saved_state { Tx }
import server/store
import ./access
import ./fit { Fit }
import ./period { Period }
import ./timeline { Timeline }
import ./tolerance { Tolerance }

// Only capitals are allowed, so that G07 and g07 can't be two satellites.
pub type SatelliteName = Text
  where 1 <= it.size <= 64 and it.bytes.all(byte => byte is 'A'..='Z' | '0'..='9' | '-')

// The revision goes up with each change to the tolerance or the timeline.
pub data Satellite { tolerance: Tolerance, timeline: Timeline, revision: Int }

// Who did something, and when.
pub data Stamp is Json { by: Text, at: Moment }

pub fn Stamp.of(tx: Tx) -> Stamp { Stamp { by: tx.user_id, at: tx.now } }

pub type DraftStatus = open | released | discarded

pub data Draft {
  period: Period,
  uploaded: Stamp,
  status: DraftStatus = :open,
  closed: Stamp? = none,
}

// Every key begins with a satellite's name.
pub type State {
  pub satellites: store.Table<Text, Satellite> = store.Table(),
  pub drafts: store.Table<(Text, Text), Draft> = store.Table(),
  pub open_fits: store.Table<(Text, Text), Fit> = store.Table(),  // kept until its draft is closed
}

pub State is store.Tables

pub const database = saved_state.Database<State>.new()

pub fn State.satellite(self, name: Str) -> Satellite { error.found(@satellites.get(name)) }

pub fn State.open_draft(self, name: Str, id: Str) -> Draft {
  draft = error.found(@drafts.get((name, id)))
  if draft.status is not :open {
    fail error.conflict("the draft was {draft.status}", code: "draft_closed")
  }

  draft
}

pub fn State.close_draft(
  edit self,
  name: Str,
  id: Str,
  status: DraftStatus,
  stamp: Stamp,
) -> Draft {
  draft = Draft { ..@open_draft(name, id), status, closed: stamp }
  @drafts.put((name, id), draft)
  @open_fits.remove((name, id))
  draft
}

pub State is saved_state.Stored {
  fn rules(before: State, after: State, edit tx: Tx) {
    State { satellites, drafts, open_fits: _ } = after

    by_officer =
      satellites.all_changes(before.satellites, (_, _, _) => tx.role == access.officer_role)
    tx.guard_rule("only a duty officer changes what subscribers get", by_officer)

    was_open = drafts.all_old_rows(before.drafts, draft => draft.status is :open)
    tx.guard_rule("a closed draft never changes", was_open)
  }
}
