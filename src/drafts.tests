import server/scenarios { anonymous }
import ./fixtures { clock, hour, hours, orbit_samples }
import ./scenes {
  analyst, officer, post_draft, post_maneuver, refusal_of, register, upload_body, upload_orbit,
  upload_still, with_satellite,
}

with scenarios

test "an upload becomes an open draft, until it's discarded" {
  with_satellite(() => {
    path = upload_orbit(10, 14)
    draft = officer().get(path)
    expect draft.text_at("status") == "open" and draft.text_at("uploaded.by") == "ann"
    expect draft.json_at("period") == json.encode(hours(10, 14))

    expect analyst().delete(path).status() == 204
    expect analyst().delete(path).text_at("message") == "the draft was discarded"
    _ = upload_orbit(14, 16)
    listed = officer().get("/satellites/G07/drafts")
    expect listed.text_at("drafts.0.status") == "open"
    expect listed.text_at("drafts.1.status") == "discarded"
  })
}

test "only an analyst uploads, and only staff see drafts" {
  with_satellite(() => {
    body = upload_body(orbit_samples(hours(10, 12)))
    expect anonymous().post("/satellites/G07/drafts", body).status() == 401
    expect officer().post("/satellites/G07/drafts", body).status() == 403
    path = upload_orbit(10, 12)
    expect anonymous().get("/satellites/G07/drafts").status() == 401
    expect anonymous().get(path).status() == 401 and anonymous().delete(path).status() == 401
  })
}

test "a draft belongs to one registered satellite" {
  with_satellite(() => {
    body = upload_body(orbit_samples(hours(10, 12)))
    expect analyst().post("/satellites/G0/drafts", body).status() == 404
    expect analyst().get("/satellites/G0/drafts").status() == 404
    _ = register("G0")
    expect analyst().get(upload_orbit(10, 12).replace("G07", "G0")).status() == 404
    expect analyst().get("/satellites/G0/drafts").int_at("drafts.size") == 0
  })
}

test "a satellite has room for fifty open drafts" {
  with_satellite(() => {
    paths = List.filled_by(50, _ => upload_orbit(10, 11))
    body = upload_body(orbit_samples(hours(10, 11)))
    expect refusal_of(post_draft(body)) == "409 too_many_drafts"
    _ = officer().delete(paths[0])
    expect post_draft(body).status() == 201
  })
}

test "drafts and maneuvers are listed newest first, a hundred to a page" {
  with_satellite(() => {
    drafts = List.filled_by(101, _ => {
      draft = upload_still("00:00", "02:00")
      scenes.discard(draft)
      officer().get(draft).body
    })

    maneuvers = List.filled_by(101, _ => post_maneuver(clock("03:00")).body)
    for (kind, oldest_first) in [("drafts", drafts), ("maneuvers", maneuvers)] {
      first = officer().get("/satellites/G07/{kind}")
      expect first.json_at(kind) == "[{oldest_first[1..].reversed().join(",")}]"
      second = officer().get("/satellites/G07/{kind}?cursor={first.text_at("next")}")
      expect second.body == "\{\"{kind}\":[{oldest_first[0]}]}"
    }
  })
}

fn stored_fit_count() -> Int { scenarios.stored_rows("open_fits").size }

test "only the last discarded draft keeps its positions, until it reaches past a maneuver" {
  with_satellite(() => {
    for end in [16, 14, 12] {
      expect analyst().delete(upload_orbit(10, end)).status() == 204
      expect stored_fit_count() == 1
    }

    expect post_maneuver(hour(12)).status() == 201 and stored_fit_count() == 1
    expect post_maneuver(hour(11)).status() == 201 and stored_fit_count() == 0
  })
}
