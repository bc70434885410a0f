// What a new part is like, until its designer changes it.
import ./clock { Minute, Span }
import ./parts { Block, Lane }
import ./town { Town }

// An hour's wandering, outdoors if possible. It's none in a town that has no places.
pub fn block(town: Town, lane: Lane, start: Minute) -> Block? {
  place = town.places.first_where(it => it.kind == :outdoors) else try town.places.first()
  Block { lane, span: Span { start, length: 60 }, activity: :wander, place: place.id }
}
