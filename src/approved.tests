import ./samples { draft_of }

test "the partners' beats have to agree in total, but not in each phrase" {
  expect fault(draft_of([("L>R:1.5", "l>l:1"), ("R>R:1", "l>r:0.75 r>l:0.75")]).tracks, none)
    == none
  expect fault(draft_of([("L>R:1.5", "l>l:1.25")]).tracks, none) == :uneven_beats
}

test "steps that don't connect, or no steps, can't be approved" {
  expect approve(
    draft_of([("L>R:1", "l>l:1"), ("R>R:1", "L>L:1")]).tracks,
    none,
  ) fails :not_connected
  expect approve(draft_of([]).tracks, none) fails :no_steps
}

test "the music's length has to be met exactly, and is the last thing to be blamed" {
  tracks = draft_of([("L>R:1.5", "l>l:1 l>l:0.5")]).tracks
  expect fault(tracks, 1.5) == none
  expect fault(tracks, 1.49) == :wrong_length and fault(tracks, 1.51) == :wrong_length
  expect fault(draft_of([("L>R:1", "l>l:2")]).tracks, each(1, 2, 3)) == :uneven_beats
  expect fault(draft_of([("L>R:1", "l>l:1"), ("R>R:1", "L>L:1")]).tracks, 3) == :not_connected
}

test "stored steps that break the rules aren't read as approved" {
  saved = json.encode(approve(draft_of([("L>R:1", "l>l:0.5 l>l:0.5")]).tracks, none))
  expect json.try_decode<Approved>(saved) is not none
  expect json.try_decode<Approved>(saved.replace("1.00", "2.00")) is none
}
