import ./samples { part, phrase_of }

test "mirroring keeps each step's id, order and beats" {
  expect phrase_of(1, "L>R:2 R>r:0.5", "r>l:2.5").mirrored()
    == phrase_of(1, "R>L:2 L>l:0.5", "l>r:2.5")
}

test "a break is found where the foot or the direction jumps" {
  expect first_break(part(1, "L>R:1 R>L:1")) == none
  expect first_break(part(1, "L>R:1 L>R:1")) == 1
  expect first_break(part(1, "L>R:1 R>L:1 l>r:1")) == 2
}
