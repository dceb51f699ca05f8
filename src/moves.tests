test "a mirror swaps left and right in the foot, the travel and the hold" {
  one_side = Stance { foot: :left, direction: :leftward, hold: :kilian }
  expect one_side.mirrored()
    == Stance { foot: :right, direction: :rightward, hold: :reverse_kilian }
  expect mirrored_hold(:foxtrot) == :reverse_foxtrot and mirrored_hold(:tango) == :reverse_tango
}

test "a stance that has no side is its own mirror image" {
  stance = Stance {
    foot: :both,
    direction: each(Direction.forward, :backward),
    hold: each(Hold.apart, :hand_in_hand, :waltz),
  }

  expect stance.mirrored() == stance
}
