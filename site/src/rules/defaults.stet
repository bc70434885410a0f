// What a new part is like, until its designer changes it.
import ./clock { Span }
import ./marks
import ./parts { Block, Lane }
import ./town { Town }

const midday = Span { start: 12 * 60, length: 2 * 60 }

// Some wandering, outdoors and in free time if possible. It's none in a town that has no places.
pub fn block(town: Town, lane: Lane) -> Block? {
  place = town.places.first_where(it => it.kind == :outdoors) else try town.places.first()
  Block { lane, span: room_among(town.blocks_in(lane)), activity: :wander, place: place.id }
}

fn room_among(blocks: [Block]) -> Span {
  if not blocks.any(other => other.span.overlaps(midday)) { return midday }
  free = marks.stretches(marks.mark(minute => not blocks.any(other => other.span.has(minute))))
  widest = free.max_by(span => span.length) else return midday
  Span { ..widest, length: min(widest.length, midday.length) }
}
