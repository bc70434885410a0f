// What a drag or an arrow key does to a block or a place. A position on a strip is in minutes from
// its left end. It may be beyond either end, which is how a block is dragged through midnight.
import ./clock { Span, day_length, wrap }
import ./parts { Point, map_height, map_width }

pub const step = 15

pub type Handle = start | middle | end

pub fn snap(position: Int) -> Int { (position + step / 2).floor_div(step) * step }

pub fn reshape(span: Span, handle: Handle, distance: Int) -> Span {
  claim match handle {
    :start => result.end() == span.end()
    :middle => result.length == span.length
    :end => result.start == span.start
  }

  // A block that's moved lands on the nearest quarter of an hour, on either side of midnight.
  claim if handle == :middle {
    result.start % 15 == 0
      and (result.start - span.start - distance + 7).floor_mod(day_length) <= 14
  }

  // So does an edge, unless the block has become as short or as long as a drag can make it.
  claim if handle != :middle and min(15, span.length) < result.length < day_length {
    (from, to) = if handle == :start {
      (span.start, result.start)
    } else {
      (span.end(), result.end())
    }

    to % 15 == 0 and (to - from - distance + 7).floor_mod(day_length) <= 14
  }

  end = span.start + span.length
  shortest = min(step, span.length)
  match handle {
    :start => {
      length = (end - snap(span.start + distance)).clamp(shortest, day_length)
      Span { start: wrap(end - length), length }
    }
    :middle => Span { ..span, start: wrap(snap(span.start + distance)) }
    :end => Span { ..span, length: (snap(end + distance) - span.start).clamp(shortest, day_length) }
  }
}

// The span that's swept out between two positions, in either direction.
pub fn sweep(from: Int, to: Int) -> Span {
  start = snap(min(from, to))
  Span { start: wrap(start), length: (snap(max(from, to)) - start).clamp(step, day_length) }
}

// A place stops short of the map's edge, so that its building and its name stay in sight.
pub fn shift(point: Point, across: Int, down: Int) -> Point {
  Point {
    x: (point.x + across).clamp(25, map_width - 25),
    y: (point.y + down).clamp(40, map_height - 25),
  }
}
