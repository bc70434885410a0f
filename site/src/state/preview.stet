// The one kind of day that the timeline and the map are showing.
import ../rules/day
import ../rules/parts { Id }
import ../rules/plan { Combination }
import ../rules/survey
import ./document

pub table Board | label: Str {
  timeline      | "One day"
  report        | "Every combination"
}

pub var board = Board.timeline
var chosen = Set<Id>()

pub live holding = survey.combination_of(document.town, @chosen)
pub live days = day.days_of(document.town, @holding)
pub live forecast = survey.forecast(document.town, @holding, @days)

pub fn toggle(condition: Id) {
  if @chosen.has(condition) { @chosen.swap_remove(condition) } else { @chosen.add(condition) }
}

pub fn show(combination: Combination) {
  @chosen = Set.of(combination)
  @board = :timeline
}

pub fn open(picked: Board) { @board = picked }
