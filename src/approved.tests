import ./samples { draft_of }

test "the partners' beats have to agree in total, but not in each phrase" {
  expect fault(draft_of([("L>R:1.5", "l>l:1"), ("R>R:1", "l>r:0.75 r>l:0.75")]).tracks) == none
  expect fault(draft_of([("L>R:1.5", "l>l:1.25")]).tracks) == :uneven_beats
}

test "steps that don't connect, or no steps, can't be approved" {
  expect approve(draft_of([("L>R:1", "l>l:1"), ("R>R:1", "L>L:1")]).tracks) fails :not_connected
  expect approve(draft_of([]).tracks) fails :no_steps
}

test "the music's length has to be met exactly" {
  tracks = draft_of([("L>R:1.5", "l>l:1 l>l:0.5")]).tracks
  expect fault(tracks) == none and meets_music(tracks, 1.5) and meets_music(tracks, none)
  expect not meets_music(tracks, 1.49) and not meets_music(tracks, 1.51)
}

test "stored steps that break the rules aren't read as approved" {
  saved = json.encode(approve(draft_of([("L>R:1", "l>l:0.5 l>l:0.5")]).tracks))
  expect json.try_decode<Approved>(saved) is not none
  expect json.try_decode<Approved>(saved.replace("1.00", "2.00")) is none
}
