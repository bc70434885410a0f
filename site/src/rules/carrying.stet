// Moving a block a step at a time, without wearing away the blocks that it passes over.
import ./parts { Block }
import ./town { Refusal, Town }

// The town as it would be without the block that was last moved.
pub type Carry { beneath: Town? }

pub fn Carry.new() -> Carry { Carry { beneath: none } }

pub fn Carry.move(edit self, edit town: Town, from: Block, to: Block) {
  beneath = if @beneath is some(last) and is_beneath(last, from, town) {
    copy last
  } else {
    lifted(copy town, from)
  }

  town = with_block(beneath, to)
  @beneath = beneath
}

// After any other change it isn't, and going back to it would undo that change.
fn is_beneath(beneath: Town, block: Block, town: Town) -> Bool {
  (with_block(beneath, block) catch _ { return false }) == town
}

fn lifted(take town: Town, block: Block) -> Town {
  if not town.blocks.has(block) { fail Refusal.missing_part }
  town.remove_block(block)
  town
}

fn with_block(take town: Town, block: Block) -> Town {
  town.paint(block)
  town
}
