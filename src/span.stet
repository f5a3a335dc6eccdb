// The range that covers an answer for each of a board's candidate species.

pub data Span<T> { low: T, high: T }

pub fn covering<T: Ordered + Plain>(values: [T]) -> Span<T> {
  require not values.is_empty()

  Span {
    low: values.min() else panic("there's a value"),
    high: values.max() else panic("there's a value"),
  }
}

pub spec fn Span.covers<T: Ordered + Plain>(self, value: T) -> Bool { @low <= value <= @high }

pub spec fn Span.is_range_of<T: Ordered + Plain>(self, values: [T]) -> Bool {
  values.has(@low) and values.has(@high) and every value in values { @covers(value) }
}

expect covering([3, -1, 2]) == Span { low: -1, high: 3 }
