// What happens when a block is laid over others.
import ./clock { Minute }
import ./parts { Block }

pub fn clash(a: Block, b: Block) -> Bool { a.lane == b.lane and a.span.overlaps(b.span) }

// Whether `piece` is some or all of `whole`.
pub spec fn is_part_of(piece: Block, whole: Block) -> Bool {
  piece == Block { ..whole, span: piece.span } and every minute: Minute {
    if piece.span.has(minute) { whole.span.has(minute) }
  }
}

pub spec fn have_no_clash(blocks: [Block]) -> Bool {
  every i, a in blocks {
    every j, b in blocks { i == j or not clash(a, b) }
  }
}

// Adds `new`, and trims, splits or drops the blocks of its lane that it covers.
pub fn paint(blocks: [Block], new: Block) -> List<Block> {
  proved require have_no_clash(blocks)
  claim have_no_clash(result)
  claim result.has(new)
  claim every piece in result {
    piece == new or any block in blocks { is_part_of(piece, block) }
  }

  // Nothing is lost but what's under the new block.
  claim every block in blocks {
    every minute: Minute {
      if block.span.has(minute) and not (block.lane == new.lane and new.span.has(minute)) {
        any piece in result { is_part_of(piece, block) and piece.span.has(minute) }
      }
    }
  }

  var painted = List<Block>()
  for block in blocks { painted.append(uncovered(block, new)) }
  painted.push(new)
  painted
}

fn uncovered(block: Block, cover: Block) -> List<Block> {
  if not clash(block, cover) { return [block] }
  block.span.without(cover.span).map(span => Block { ..block, span })
}
