// Undoing a discard, through the routes.
import json
import tasks
import server/scenarios { anonymous }
import ./fixtures { clock, during, still }
import ./period { Period }
import ./scenes {
  analyst, approve, discard, fetch_spans, officer, path_of, position_at, post_draft, post_maneuver,
  post_restore, post_samples, problems_of, refusal_of, register, set_clock, status_of, upload_body,
  upload_samples, upload_still, with_old_store, with_satellite,
}
import ./splicing { Splice }
import ./timeline { Problem }
import ./tolerance { Sample }

with scenarios

fn six_hours() -> List<Sample> { still(during("00:00", "06:00")) }

fn listed_drafts() -> Text { officer().get("/satellites/G07/drafts").json_at("drafts") }

fn expect_refused(draft: Str, code: Str) {
  listed = listed_drafts()
  expect refusal_of(post_restore(draft)) == "409 {code}"
  expect listed_drafts() == listed
}

test "a restored draft is shown, previewed and released as if it hadn't been discarded" {
  with_satellite(() => {
    uploaded = post_samples(six_hours())
    draft = path_of(uploaded)
    preview = officer().get("{draft}/preview")
    feed = fetch_spans().body
    discard(draft)
    expect refusal_of(officer().get("{draft}/preview")) == "409 draft_closed"
    expect refusal_of(officer().post("{draft}/release", `{"revision":1}`)) == "409 draft_closed"
    expect refusal_of(officer().delete(draft)) == "409 draft_closed"

    restored = post_restore(draft)
    expect restored.status() == 200 and restored.body == uploaded.body
    expect officer().get(draft).body == uploaded.body
    expect officer().get("{draft}/preview").body == preview.body and preview.int_at("revision") == 1
    expect position_at(clock("03:00")).text_at("reason") == "not_released"
    expect fetch_spans().body == feed

    expect officer().post("{draft}/release", `{"revision":1}`).status() == 200
    expect position_at(clock("03:00")).text_at("status") == "available"
  })
}

test "an analyst restores a splice after a restart, and it keeps its place" {
  with_satellite(() => {
    expect approve(upload_still("00:00", "12:00")).status() == 200
    draft = upload_samples(still(during("01:02", "09:02")), `"splice":{},`)
    discard(draft, analyst())
    scenarios.power_loss()
    scenarios.start([])

    // By 01:50, a new splice would have to wait until 04:00.
    if each(false, true) { set_clock(clock("01:50")) }
    restored = post_restore(draft, analyst())
    (start, end) = (clock("02:00"), clock("08:00"))
    expect restored.json_at("period") == json.encode(Period { start, end })
    expect restored.json_at("splice")
      == json.encode(Splice { skipped_before: 12, skipped_after: 13, borrowed: [start, end] })
    expect officer().post("{draft}/release", `{"revision":2}`).status() == 200
  })
}

test "discarding another of the satellite's drafts ends the chance for good" {
  with_satellite(() => {
    (first, second) = (upload_still("00:00", "06:00"), upload_still("00:00", "06:00"))
    discard(second)
    discard(first)
    expect_refused(second, "not_restorable")
    expect post_restore(first).status() == 200
    expect_refused(second, "not_restorable")

    discard(first)
    _ = register("G08")
    other = path_of(analyst().post("/satellites/G08/drafts", upload_body(six_hours())))
      .replace("G07", "G08")
    discard(other)
    expect post_restore(first).status() == 200 and post_restore(other).status() == 200
    expect status_of(second) == "discarded" and status_of(first) == "open"
    expect listed_drafts() == "[{officer().get(second).body},{officer().get(first).body}]"
  })
}

test "a restored draft isn't blended into a neighbor that was released meanwhile" {
  with_satellite(() => {
    draft = upload_still("06:00", "12:00")
    discard(draft)
    expect approve(upload_still("00:00", "06:00", 26_000_000.02)).status() == 200
    expect post_restore(draft).status() == 200
    expect officer().get("{draft}/preview").int_at("revision") == 2
    expect problems_of(draft) == [Problem { kind: :join_out_of_tolerance, time: clock("06:00") }]
    expect refusal_of(approve(draft)) == "409 join_out_of_tolerance"
    expect problems_of(upload_still("06:00", "12:00")) == []
  })
}

test "an open, released or voided draft can't be restored" {
  with_satellite(() => {
    (open, released, voided) = (
      upload_still("00:00", "06:00"),
      upload_still("00:00", "06:00"),
      upload_still("06:00", "12:00"),
    )
    discarded = upload_still("00:00", "06:00")
    discard(discarded)
    expect approve(released).status() == 200
    expect post_maneuver(clock("07:00")).status() == 201 and status_of(voided) == "voided"
    for draft in [open, released, voided] { expect_refused(draft, "not_restorable") }

    // None of that ends the discarded draft's chance, and nor does a discard that's refused.
    expect refusal_of(officer().delete(released)) == "409 draft_closed"
    expect post_restore(discarded).status() == 200
    expect_refused(discarded, "not_restorable")
  })
}

test "restoring takes a token, and a draft of that satellite" {
  with_satellite(() => {
    draft = upload_still("00:00", "06:00")
    discard(draft)
    _ = register("G08")
    expect post_restore("/satellites/G07/drafts/unknown").status() == 404
    for name in ["G08", "G09"] {
      expect post_restore(draft.replace("G07", name)).status() == 404
    }

    expect post_restore(draft, anonymous()).status() == 401
    expect status_of(draft) == "discarded"
  })
}

test "a discarded draft doesn't count among the fifty, and needs room to be restored" {
  with_satellite(() => {
    drafts = List.filled_by(50, _ => upload_still("00:00", "06:00"))
    discard(drafts[0])
    expect post_samples(six_hours()).status() == 201
    expect refusal_of(post_samples(six_hours())) == "409 too_many_drafts"
    expect_refused(drafts[0], "too_many_drafts")
    expect_refused(drafts[1], "not_restorable")
    expect post_restore("/satellites/G07/drafts/unknown").status() == 404
    expect status_of(drafts[0]) == "discarded"

    expect approve(drafts[1]).status() == 200
    expect post_restore(drafts[0]).status() == 200
    expect refusal_of(post_samples(six_hours())) == "409 too_many_drafts"
  })
}

test "a draft can't be restored past the start of a maneuver that was announced since" {
  with_satellite(() => {
    draft = upload_still("02:00", "06:00")
    discard(draft)
    shown = officer().get(draft).body
    (start, end) = each(("03:00", none), ("05:59:59.999", none), ("00:00", some(clock("01:00"))))
    expect post_maneuver(clock(start), end).status() == 201
    expect_refused(draft, "not_restorable")
    expect officer().get(draft).body == shown
  })
}

test "other maneuvers leave a draft restorable, and once it's restored one can void it" {
  with_satellite(() => {
    expect post_maneuver(clock("03:00")).status() == 201
    draft = upload_still("00:00", "06:00")
    discard(draft)
    expect post_maneuver(clock("06:00")).status() == 201
    _ = register("G08")
    plan = json.object().put("start", clock("03:00")).finish()
    expect officer().post("/satellites/G08/maneuvers", plan).status() == 201
    expect post_restore(draft).status() == 200

    expect post_maneuver(clock("05:00")).status() == 201 and status_of(draft) == "voided"
  })
}

test "there's no time limit, but a restored draft that has begun can't be released" {
  with_satellite(() => {
    draft = upload_still("00:00", "06:00")
    discard(draft)
    set_clock(clock("12:00"))
    expect post_restore(draft).status() == 200
    expect refusal_of(approve(draft)) == "409 already_begun"
  })
}

test "a restore that races a maneuver never leaves the draft open" {
  with_satellite(() => {
    draft = upload_still("00:00", "06:00")
    discard(draft)
    (restored, announced) = simulate(only: [], () => {
      tasks.all(() => post_restore(draft, analyst()), () => post_maneuver(clock("03:00")))
    })

    expect announced.status() == 201
    expect (restored.status(), status_of(draft)) is (200, "voided") | (409, "discarded")
    expect_refused(draft, "not_restorable")
  })
}

test "of two restores and an upload that race for the last place, only one gets it" {
  with_satellite(() => {
    body = upload_body(still(during("00:00", "00:20")), `"degree":3,`)
    drafts = List.filled_by(50, _ => path_of(post_draft(body)))
    discard(drafts[0])
    statuses = simulate(only: [], () => {
      tasks.map_index(3, i => match i {
        0 => post_restore(drafts[0]).status()
        1 => post_restore(drafts[0], analyst()).status()
        else => post_draft(body).status()
      })
    })

    expect statuses.sorted() == [if status_of(drafts[0]) == "open" { 200 } else { 201 }, 409, 409]
  })
}

test "whatever fails, a discard or a restore loses no draft, and a retry doesn't repeat it" {
  set_time_limit(120s)
  with_satellite(() => {
    uploaded = post_samples(still(during("00:00", "02:00")))
    draft = path_of(uploaded)
    preview = officer().get("{draft}/preview").body
    discarder = officer().with_header("idempotency-key", "discard")
    restorer = officer().with_header("idempotency-key", "restore")
    simulate(() => {
      if discarder.delete(draft).end is :status(204) { _ = post_restore(draft, restorer) }
    })

    for _ in 0..2 {
      discard(draft, discarder)
      expect post_restore(draft, restorer).body == uploaded.body
      expect officer().get("{draft}/preview").body == preview
    }
  })
}

// G07 has two drafts from 00:00 to 06:00, of which the older is discarded.
const before_restoring = embed "../test/before_restoring/"

test "in old data, only a draft that was still open can be discarded and restored" {
  with_old_store(before_restoring, drafts => {
    (open, discarded) = (drafts[0], drafts[1])
    listed = officer().get("/satellites/G07/drafts")
    expect status_of(discarded) == "discarded"
    expect_refused(discarded, "not_restorable")

    discard(open)
    expect post_restore(open).body == listed.json_at("drafts.0")
    expect approve(open).status() == 200
    expect position_at(clock("03:00")).text_at("status") == "available"
  })
}
