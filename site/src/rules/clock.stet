// Times of day, on a clock that loops at midnight. All the arithmetic that wraps is in this file.
import json { Json }

pub const day_length = 1440

// A minute of the day, where 0 is the one that begins at midnight.
pub type Minute = Int where 0 <= it < day_length

pub type Length = Int where 1 <= it <= day_length, "must be from 1 to 1440 minutes"

// The time of day that's this many minutes after a midnight, or before one if it's negative.
pub fn wrap(minutes: Int) -> Minute { minutes.floor_mod(day_length) }

pub fn previous(minute: Minute) -> Minute {
  claim (result + 1) % day_length == minute

  if minute == 0 { day_length - 1 } else { minute - 1 }
}

// How long it is from `from` until the clock next shows `to`.
pub fn until(from: Minute, to: Minute) -> Minute {
  claim (from + result) % day_length == to

  if from <= to { to - from } else { to - from + day_length }
}

// A stretch of the day, which may run on past midnight.
pub data Span is Json { start: Minute, length: Length }

pub const whole_day = Span { start: 0, length: day_length }

// A span that ends when it starts lasts all day.
pub fn Span.between(start: Minute, end: Minute) -> Span {
  claim result.start == start and result.end() == end

  Span { start, length: if start == end { day_length } else { until(start, end) } }
}

// The first minute after the span.
pub fn Span.end(self) -> Minute {
  claim result == (@start + @length) % day_length

  wrap(@start + @length)
}

pub fn Span.has(self, minute: Minute) -> Bool {
  claim result == (@start <= minute < @start + @length or minute + day_length < @start + @length)

  until(@start, minute) < @length
}

pub fn Span.overlaps(self, other: Span) -> Bool {
  claim result == any minute: Minute { @has(minute) and other.has(minute) }

  @has(other.start) or other.has(@start)
}

pub fn Span.covers(self, other: Span) -> Bool {
  claim result == every minute: Minute {
    if other.has(minute) { @has(minute) }
  }

  prove other.has(other.start) and (@length == day_length or not @has(@end()))
  @length == day_length or until(@start, other.start) + other.length <= @length
}

// What's left of this span once `cut` has been taken out of it.
pub fn Span.without(self, cut: Span) -> List<Span> {
  claim every minute: Minute {
    result.any(piece => piece.has(minute)) == (@has(minute) and not cut.has(minute))
  }

  claim result.size <= 2 and if result.size == 2 { not result[0].overlaps(result[1]) }

  // These count from the start of this span. A cut that goes all the way round covers that too.
  cut_from = until(@start, cut.start)
  cut_to = cut_from + cut.length
  head_from = max(0, cut_to - day_length)
  head_to = min(@length, cut_from)

  var pieces = List<Span>()
  if head_from < head_to {
    pieces.push(Span { start: wrap(@start + head_from), length: head_to - head_from })
  }

  if cut_to < @length {
    pieces.push(Span { start: cut.end(), length: @length - cut_to })
  }

  pieces
}

// As in "07:05".
pub fn time_text(minute: Minute) -> Text {
  "{(minute / 60).zero_pad(2)}:{(minute % 60).zero_pad(2)}"
}

// Reads "7", "7:05", "07.05" or "0705". Both "0:00" and "24:00" are midnight.
pub fn parse_time(text: Str) -> Minute? {
  typed = text.trim().replace(".", ":")
  (front, back) = typed.cut(':')
  number = try front.parse_digits(10)
  (hours, minutes) = match back {
    some(digits) if digits.size == 2 => (number, try digits.parse_digits(10))
    some(_) => return none
    none if front.size > 2 => (number / 100, number % 100)
    none => (number, 0)
  }

  if hours == 24 and minutes == 0 { return 0 }
  if hours > 23 or minutes > 59 { return none }
  Minute.of(hours * 60 + minutes)
}

// As in "45 min", "2 h" or "2 h 5 min".
pub fn length_text(minutes: Int) -> Text {
  if minutes < 60 { return "{minutes} min" }
  if minutes % 60 == 0 { return "{minutes / 60} h" }
  "{minutes / 60} h {minutes % 60} min"
}

// Reads a length of less than a day, as "22 h 7 min", "22h", "22:07" or a number of minutes.
pub fn parse_length(text: Str) -> Minute? {
  typed = text.trim().lower_ascii().replace(":", "h")
  (front, back) = (typed.strip_suffix("min") else typed.strip_suffix("m") else typed).cut('h')
  number = try front.trim().parse_digits(10)
  rest = back else return Minute.of(number)
  minutes = if rest.is_blank() { 0 } else { try rest.trim().parse_digits(10) }
  if number > 23 or minutes > 59 { return none }
  Minute.of(number * 60 + minutes)
}

pub fn Span.text(self) -> Text {
  if @length == day_length { "all day" } else { "{time_text(@start)}–{time_text(@end())}" }
}
