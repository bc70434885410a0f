// The one kind of day that the timeline and the map are showing.
import ../rules/day
import ../rules/parts { Id, Lane }
import ../rules/plan { Combination }
import ../rules/survey
import ./document

pub table Board | label: Str {
  timeline      | "One day"
  report        | "Every combination"
}

pub var board = Board.timeline
var chosen = Set<Id>()

pub live holding = survey.combination_of(document.town, @chosen)
pub live days = day.days_of(document.drafted, @holding)
pub live forecast = survey.forecast(document.drafted, @holding, @days)

pub fn toggle(condition: Id) {
  if @chosen.has(condition) { @chosen.swap_remove(condition) } else { @chosen.add(condition) }
}

// Switches on the lane's condition, so that a change to its blocks can be seen.
pub fn include(lane: Lane) {
  if lane.condition is some(id) and not @chosen.has(id) { @chosen.add(id) }
}

pub fn switch_off(condition: Id) { @chosen.swap_remove(condition) }

pub fn show(combination: Combination) {
  @chosen = Set.of(combination)
  @board = :timeline
}

pub fn open(picked: Board) { @board = picked }
