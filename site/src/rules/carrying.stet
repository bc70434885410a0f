// Moving a block a step at a time, without wearing away the blocks that it passes over.
import ./parts { Block }
import ./town { Town }

data Position { town: Town, block: Block }

// Where the latest run of steps began, and where it has got to.
data Run { first: Position, last: Position }

pub type Carry { run: Run? }

pub fn Carry.new() -> Carry { Carry { run: none } }

// Any other change ends a run, since going back to its beginning would undo that change.
pub fn Carry.move(edit self, edit town: Town, from: Block, to: Block) {
  now = Position { town: copy town, block: from }
  first = if @run is some(run) and run.last == now { copy run.first } else { now }
  var moved = copy first.town
  moved.replace_block(first.block, to)
  @run = Run { first, last: Position { town: moved, block: to } }
  town = moved
}
