// Following a walker: which walk they're on, how far along it they are, and whether it shows.
part of day

// A walk of `length` minutes, of which `done` are over.
pub data Progress { from: Id, to: Id, done: Int, length: Int }

// The walk that they're on. If they're running late, it's an earlier one than the latest that's
// due.
pub fn Day.progress(self, minute: Minute) -> Progress? {
  if not @is_walking(minute) { return none }
  var left = @backlog[minute], due = minute
  while left > @walks[due] {
    left -= @walks[due]
    due = previous(due)
  }

  length = @walks[due]
  (from, to) = @ends_of_walk(due)
  Progress { from, to, done: length - left, length }
}

// Where they're walking to in a walking leg's last minute. One that lasts all day has no last
// minute, so it goes by where they mean to be as the day ends.
pub fn Day.destination(self, leg: Span) -> Id {
  last = previous(leg.end())
  if leg.length == day_length { return @goals[last] }
  @progress(last)?.to else panic("they aren't walking")
}

// Where the walk that's due at this minute goes from, and to.
pub fn Day.ends_of_walk(self, due: Minute) -> (Id, Id) {
  require @walks[due] > 0

  (@goals[previous(due)], @goals[due])
}

// Whether they're away for all of the walk that's due at this minute, which begins once the walks
// before it are over. Someone who never arrives is further behind each day, so any of theirs may
// show.
pub fn Day.hides_walk(self, due: Minute) -> Bool {
  for passed in @backlog[due] - @walks[due]..@backlog[due] {
    if not @is_away(clock.wrap(due + passed)) { return false }
  }

  not never_arrives(@walks)
}
