// The estimate of a curve's error between the supplied positions, through the routes.
import json
import server/scenarios
import ./fixtures { clock, during, ellipse, rounded, sampled, still }
import ./period { Period }
import ./scenes {
  approve, expect_only_problem, officer, position_at, post_restore, problems_of, upload_circle,
  upload_samples, usual_settings, with_old_store, with_satellite,
}
import ./timeline { Problem }

with scenarios

fn upload_ellipse(end: Str, step: Duration, options: Str = "") -> Text {
  upload_samples(rounded(sampled(during("00:00", end), step, ellipse)), options)
}

// One figure from the errors of each span in a preview.
fn figures(draft: Str, name: Str) -> List<F64> {
  preview = json.parse(officer().get("{draft}/preview").body)
  preview.at("spans").items().map(span => span.at("errors").at(name).float())
}

fn expect_last_figure(draft: Str, name: Str, meters: F64) {
  expect figures(draft, name).last() is some(shown) and (shown - meters).abs() <= 0.001
}

fn expect_between_m_refused(draft: Str, start: Moment) {
  expect_only_problem(draft, :between_out_of_tolerance, start)
  expect position_at(start + 4m).text_at("reason") == "not_released"
}

fn set_position_tolerance(meters: Str) {
  expect officer().put("/satellites/G07", usual_settings.replace("0.05", meters)).status() == 200
}

test "a curve that matches its positions is refused if its `between_m` is too large" {
  with_satellite(() => {
    draft = upload_ellipse("02:45", 15m)
    expect_between_m_refused(draft, clock("00:00"))
    expect figures(draft, "max_m").size == 1
    expect_last_figure(draft, "max_m", 0.032)
    expect_last_figure(draft, "between_m", 0.880)

    set_position_tolerance("0.01")
    expect problems_of(draft).map(problem => problem.kind) == [:position_out_of_tolerance]
    set_position_tolerance("1")
    expect approve(draft).status() == 200
  })
}

test "more positions aren't always enough" {
  with_satellite(() => {
    draft = upload_ellipse("02:30", 10m)
    expect_between_m_refused(draft, clock("00:00"))
    expect_last_figure(draft, "between_m", 0.199)
  })
}

test "`between_m` is small for the ellipse in shorter spans, and for the circle by default" {
  with_satellite(() => {
    (draft, span_count) = if each(true, false) {
      (upload_ellipse("02:45", 5m, `"span_seconds":3600,`), 2)
    } else {
      (upload_circle(during("00:00", "06:00"), 10m), 3)
    }

    estimates = figures(draft, "between_m")
    expect estimates.size == span_count and estimates.all(meters => meters < 0.003)
    expect approve(draft).status() == 200
  })
}

test "the problem's time is the start of the span whose `between_m` is too large" {
  with_satellite(() => {
    next_day = Period { start: clock("00:15") + 24h, end: clock("23:45") + 24h }
    draft = upload_circle(next_day, 15m, `"span_seconds":10800,`)
    expect_between_m_refused(draft, clock("18:15") + 24h)
    expect figures(draft, "between_m").size == 7
    expect_last_figure(draft, "between_m", 0.074)
  })
}

test "of two such spans it names the first, and it's listed before a jump" {
  with_satellite(() => {
    start = clock("00:00") - 165m
    expect approve(upload_samples(still(Period { start: start - 2h, end: start }))).status() == 200
    samples = rounded(sampled(Period { start, end: clock("02:45") }, 15m, ellipse))
    draft = upload_samples(samples, `"span_seconds":9900,`)
    expect figures(draft, "between_m").count(meters => meters > 0.05) == 2
    expect problems_of(draft) == [
      Problem { kind: :between_out_of_tolerance, time: start },
      Problem { kind: :join_out_of_tolerance, time: start },
    ]
  })
}

// G07 has the ellipse every 15 minutes from 00:00 to 02:45 in two drafts, of which the newer is
// discarded.
const before_estimating = embed "../test/before_estimating/"

test "open and restorable drafts in old data are held to the estimate" {
  with_old_store(before_estimating, drafts => {
    expect drafts.size == 2 and post_restore(drafts[0]).status() == 200
    for draft in drafts {
      expect_between_m_refused(draft, clock("00:00"))
      expect_last_figure(draft, "between_m", 0.880)
    }
  })
}
