import ../pages { busy_hamlet }

// `stet test --for 1m` also damages this text, and fails if either reader then panics.
test "a town that has every kind of part reads back from a file and from storage" {
  town = busy_hamlet()
  expect from_file(json.encode(town)) == town
  expect from_storage(json.encode(town)) == town
}
