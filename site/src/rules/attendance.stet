// Whether someone is in town on one kind of day, and if not, why not.
import ./day { Day }
import ./parts { Id }
import ./plan { Combination }
import ./town { Town }

pub type Attendance = in_town(read Day) | away_all_day | no_blocks

// `days` are those of everyone who's in town under this combination.
pub fn attendance(person: Id, town: Town, holding: Combination, days: [Day]) -> Attendance {
  if days.first_where(it => it.person == person) is some(lived) { return :in_town(lived) }
  if plan.has_blocks(town.blocks, person, holding) { :away_all_day } else { :no_blocks }
}
