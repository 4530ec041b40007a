// A stretch of time, in seconds.
pub data Span { start: F64, end: F64 }

pub fn Span.has(self, time: F64) -> Bool { @start <= time <= @end }
