// A stretch of time, in seconds.
pub data Span { start: F64, end: F64 }

pub fn Span.has(self, time: F64) -> Bool { @start <= time <= @end }

// One of a span's two ends. `outward` is the sign of a step toward it.
pub table End | outward: F64 {
  early       | -1.0
  late        | 1.0
}

pub fn Span.at(self, end: End) -> F64 {
  match end {
    :early => @start
    :late => @end
  }
}

// Whether a time is further toward this end than `limit` is.
pub fn End.is_beyond(self, time: F64, limit: F64) -> Bool {
  match self {
    :early => time < limit
    :late => time > limit
  }
}

// Takes items in the order of their times, and returns them from this end inward.
pub fn End.inward<T: Copy>(self, items: [T]) -> List<T> {
  match self {
    :early => copy items
    :late => items.reversed()
  }
}

expect Span { start: 1.0, end: 2.0 }.at(:late) == 2.0
expect End.early.is_beyond(1.0, 2.0) and not End.late.is_beyond(1.0, 2.0)
expect End.all.all(end => not end.is_beyond(1.0, 1.0))
expect End.late.inward([1, 2, 3]) == [3, 2, 1]
