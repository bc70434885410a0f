import ./fixtures { ann, bakery, block, cottage, hamlet_with }
import ./reshaping

test "a change between two steps is kept, and so is the trim that came before it" {
  (shift, early) = (block(ann, "8-16", :work, bakery), block(ann, "7-15", :work, bakery))
  var town = hamlet_with([block(ann, "0-8", :sleep, cottage), shift]), carry = Carry()
  carry.move(edit town, shift, early)
  town.rename("Village")
  carry.move(edit town, early, shift)
  expect town.name == "Village" and town.blocks == [block(ann, "0-7", :sleep, cottage), shift]
  expect carry.move(edit town, early, shift) fails :missing_part
}

type Edit = step(which: u8, quarters: i8) | remove(which: u8) | undo

test "a step does what one drop would, from where its run of steps began" (edits: List<Edit>) {
  var town = hamlet_with([
    block(ann, "0-8", :sleep, cottage),
    block(ann, "8-9", :work, bakery),
    block(ann, "12-13", :wander, cottage),
  ])
  var carry = Carry(), history = List<Town>()

  // The town and the block as the latest run of steps found them, and as it left them.
  var began: (Town, Block)? = none, left: (Town, Block)? = none
  for change in edits {
    if town.blocks.is_empty() { return }
    match change {
      :undo => town = history.pop() else continue
      :remove(which) => {
        history.push(town)
        town.remove_block(town.blocks[Int(which) % town.blocks.size])
      }
      :step(which, quarters) => {
        from = copy town.blocks[Int(which) % town.blocks.size]
        to = Block { ..from, span: reshaping.reshape(from.span, :middle, Int(quarters) * 15) }
        if left != (town, from) { began = (town, from) }
        (first_town, first_block) = copy began else panic("no run has begun")
        var dropped = copy first_town
        dropped.replace_block(first_block, to)

        history.push(town)
        carry.move(edit town, from, to)
        expect town == dropped
        left = (town, to)
      }
    }
  }
}

test "a block doesn't leave a piece behind if the one that was carried before has gone" {
  (night, shift) = (block(ann, "0-6", :sleep, cottage), block(ann, "8-9", :work, bakery))
  (later_night, later_shift) =
    (block(ann, "1-7", :sleep, cottage), block(ann, "9-10", :work, bakery))
  var town = hamlet_with([night, shift]), carry = Carry()
  carry.move(edit town, shift, later_shift)
  town.remove_block(later_shift)
  carry.move(edit town, night, later_night)
  expect town.blocks == [later_night]
}
