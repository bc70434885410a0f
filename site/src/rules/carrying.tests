import ./fixtures { ann, bakery, block, cottage, hamlet_with }

test "a change between two steps is kept, and so is the trim that came before it" {
  (shift, early) = (block(ann, "8-16", :work, bakery), block(ann, "7-15", :work, bakery))
  var town = hamlet_with([block(ann, "0-8", :sleep, cottage), shift]), carry = Carry()
  carry.move(edit town, shift, early)
  town.rename("Village")
  carry.move(edit town, early, shift)
  expect town.name == "Village" and town.blocks == [block(ann, "0-7", :sleep, cottage), shift]
  expect carry.move(edit town, early, shift) fails :missing_part
}
