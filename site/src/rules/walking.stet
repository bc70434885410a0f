// When a person is between places. They set off when their plan names a new one, and always finish
// a walk, so one that's too long for its block holds up the next.
import ./clock { Length, Minute, day_length, previous, until }
import ./parts { Point, map_width }
import ./town { Crossing }

pub type WalkLength = Int where 0 <= it <= day_length

// The length of the walk that's due to begin at each minute, or 0 if none is.
pub type Walks = List<WalkLength> where it.size == day_length

// How much walking is still to be done as each minute begins.
pub type Backlog = List<Int> where it.size == day_length

// The straight line takes within half a minute of this, except that even the house next door is a
// minute away. Both sides are squared, so that there's no root to round.
pub spec fn takes(from: Point, to: Point, crossing: Crossing, minutes: Int) -> Bool {
  (across, down) = (to.x - from.x, to.y - from.y)
  exact = (across * across + down * down) * crossing * crossing
  (least, most) = (minutes * map_width - map_width / 2, minutes * map_width + map_width / 2)
  minutes >= 1 and (minutes == 1 or least * least <= exact) and exact < most * most
}

pub fn minutes_between(from: Point, to: Point, crossing: Crossing) -> Length {
  claim takes(from, to, crossing, result)
  claim never panics

  (across, down) = (to.x - from.x, to.y - from.y)
  scaled = ((across * across + down * down) * crossing * crossing).isqrt()
  minutes = max(1, (scaled + map_width / 2) / map_width)
  proof squares_keep_order(minutes * map_width - map_width / 2, scaled)
  proof squares_keep_order(scaled + 1, minutes * map_width + map_width / 2)
  minutes
}

proof fn squares_keep_order(low: Int, high: Int) {
  claim if 0 <= low <= high { low * low <= high * high }
}

// Someone whose walks don't fit in a day is further behind each day, and so never gets anywhere.
pub fn never_arrives(walks: Walks) -> Bool {
  claim result == (walks.sum() > day_length)

  walks.sum() > day_length
}

pub fn backlog(walks: Walks) -> Backlog {
  // Every walk takes its full time, even past midnight.
  claim every start: Minute {
    every now: Minute { result[now] >= walks[start] - until(start, now) }
  }

  // Each minute takes one off the backlog, and the minute after midnight is no different.
  claim if not never_arrives(walks) {
    every now: Minute {
      result[now] == max(result[previous(now)] - 1, 0) + walks[now]
    }
  }

  // The time on the road is just what the walks add up to.
  claim if not never_arrives(walks) { result.count(left => left > 0) == walks.sum() }

  // Someone who never arrives always has some walking left.
  claim if never_arrives(walks) { result.all(left => left > 0) }

  // The first lap only finds out what's left over from yesterday.
  left_over = lap(walks, 0)[day_length - 1]
  proof catches_up(walks, day_length, left_over)
  lap(walks, left_over)
}

fn lap(walks: Walks, left_over: Int) -> Backlog {
  proved require left_over >= 0
  claim every now: Minute { result[now] == left_after(walks, now + 1, left_over) }
  claim result.count(left => left > 0)
    == walks.sum() + max(left_over - 1, 0) - max(result[day_length - 1] - 1, 0)

  var lefts = List<Int>(), left = left_over
  for now, walk in walks {
    invariant left == left_after(walks, now, left_over)
    invariant lefts.count(it => it > 0)
      == walks[..now].sum() + max(left_over - 1, 0) - max(left - 1, 0)

    left = max(left - 1, 0) + walk
    lefts.push(left)
  }

  lefts
}

// The backlog in the last of the day's first so many minutes.
spec fn left_after(walks: Walks, minutes: Int, left_over: Int) -> Int {
  require 0 <= minutes <= day_length and left_over >= 0
  claim result >= 0 and result >= left_over - minutes
  claim every start in 0..minutes { result >= walks[start] - (minutes - 1 - start) }

  if minutes == 0 { return left_over }
  max(left_after(walks, minutes - 1, left_over) - 1, 0) + walks[minutes - 1]
}

// What was left over from yesterday matters only until the walker first catches up.
proof fn catches_up(walks: Walks, minutes: Int, left_over: Int) {
  require 0 <= minutes <= day_length and left_over >= 0
  claim left_after(walks, minutes, left_over)
    == max(left_after(walks, minutes, 0), left_over + walks[..minutes].sum() - minutes)

  if minutes > 0 { catches_up(walks, minutes - 1, left_over) }
}
