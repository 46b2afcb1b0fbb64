import server/scenarios { anonymous, kill, start }
import ./scenes { analyst, officer, register, signed_in, usual_settings, with_server }

with scenarios

test "a satellite is registered once, and survives a crash" {
  with_server(() => {
    expect register("G07").status() == 201
    kill()
    start([])
    expect register("G07").status() == 200
    listed = anonymous().get("/satellites")
    expect listed.int_at("satellites.size") == 1 and listed.text_at("satellites.0.name") == "G07"
  })
}

test "only an officer registers a satellite" {
  with_server(() => {
    expect anonymous().put("/satellites/G07", usual_settings).status() == 401
    expect signed_in("eve").put("/satellites/G07", usual_settings).status() == 401
    expect analyst().put("/satellites/G07", usual_settings).status() == 403
  })
}

test "a name is in capitals, and a tolerance is above zero" {
  with_server(() => {
    expect register("g07").status() == 404
    for meters in ["0", "-1", "1e999"] {
      expect officer().put("/satellites/G07", usual_settings.replace("0.05", meters)).status()
        == 400
    }
  })
}

test "a name has up to 64 characters" {
  with_server(() => {
    expect register("G".repeat(64)).status() == 201 and register("G".repeat(65)).status() == 404
  })
}
