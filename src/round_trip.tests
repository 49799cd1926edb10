import ./samples { Blotches }

// The claim is about the calls that return, so this shows that they do.
test "the round trip holds" (blotches: Blotches, highest_class: u8) {
  whole = blotches.grid(Int(highest_class) + 1)
  expect holds(Model { highest_class }, whole.width, whole.cells)
}
