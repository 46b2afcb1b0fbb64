import json { Json }

// A stretch of time that includes its start but not its end.
pub data Period is Json { start: Moment, end: Moment } where start < end

pub fn Period.length(self) -> Duration { @end - @start }

pub fn Period.has(self, time: Moment) -> Bool { @start <= time < @end }

pub fn Period.overlaps(self, other: Period) -> Bool { @start < other.end and other.start < @end }

pub fn Period.covers(self, other: Period) -> Bool { @start <= other.start and other.end <= @end }
