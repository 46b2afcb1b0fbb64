import json { Json }
import time { parse }

// The years 0 to 9999 in UTC. An offset can put a time outside them, and subscribers would then be
// sent one that isn't RFC 3339.
pub type PublishableTime = Moment
  where -62_167_219_200 <= it.seconds() < 253_402_300_800, "must be in the years 0 to 9999"

const decimal_digits = ascii_set("0123456789")

// A time that's read exactly as it's written. Reading a Moment drops any digits past the
// microsecond, in which a satellite moves by millimeters.
pub data ExactTime { moment: PublishableTime }

pub ExactTime is Shown, FromText {
  misfit = "must be a date and time in the years 0 to 9999, such as 2026-01-02T03:04:05Z, in whole microseconds (6 decimal places)"

  fn text(self) -> Text { "{@moment}" }

  fn read(text: Str) -> ExactTime? {
    fraction_and_zone = text.cut('.').1 else ""
    fraction = fraction_and_zone.bytes[..fraction_and_zone.skip(0, decimal_digits)]
    if any place in 6..fraction.size { fraction[place] != '0' } { return none }
    ExactTime { moment: try parse(text) }
  }
}

// A stretch of time that includes its start but not its end.
pub data Period is Json { start: Moment, end: Moment } where start < end

pub fn Period.length(self) -> Duration { @end - @start }

pub fn Period.has(self, time: Moment) -> Bool { @start <= time < @end }

pub fn Period.overlaps(self, other: Period) -> Bool { @start < other.end and other.start < @end }

pub fn Period.covers(self, other: Period) -> Bool { @start <= other.start and other.end <= @end }

// Claims use these three as the code does, so a slip in one would otherwise be in both.
pub proof fn periods_are_half_open(one: Period, other: Period, time: Moment) {
  claim one.has(time) == not (time < one.start or time >= one.end)
  claim one.overlaps(other) == (one.has(other.start) or other.has(one.start))
  claim one.covers(other) == (one.has(other.start) and not other.has(one.end))
}
