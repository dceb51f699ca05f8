import ./samples { draft_of, phrase_of }

fn ids(draft: Draft, partner: Partner) -> List<Int> {
  draft.tracks.of(partner).steps.map(step => step.id)
}

test "a splice finds the passage for each partner, though their steps differ in number" {
  draft = draft_of([("L>R:1 R>L:1", "l>l:2"), ("L>L:1", "l>r:1 r>l:1"), ("L>R:1", "l>r:1")])
  use = Use { phrase_id: 9, is_mirrored: true, phrase: phrase_of(900, "R>R:4", "r>r:4") }
  spliced = draft.spliced(1, 2, [use])
  expect spliced.sections.map(section => section.phrase_id) == [0, 9, 2]
  expect ids(spliced, :lead) == [1, 2, 5, 4] and ids(spliced, :follow) == [1, 5, 4]
  expect spliced.tracks.follow.steps[1].move == samples.move("l>l:4")
}

test "an edit reaches each use of its phrase, whichever way round that is" {
  turn = Use { phrase_id: 9, is_mirrored: false, phrase: phrase_of(900, "L>R:1", "L>R:1") }
  draft = draft_of([("L>L:1", "L>L:1")]).spliced(1, 1, [turn, Use { ..turn, is_mirrored: true }])
  edited = draft.with_phrase(9, phrase_of(900, "L>R:2 R>r:1", "L>R:1"))
  expect ids(edited, :lead) == [1, 2, 4, 3, 5] and edited.tracks.follow == draft.tracks.follow
  expect edited.tracks.lead.steps.map(step => step.move)
    == "L>L:1 L>R:2 R>r:1 R>L:2 L>l:1".words().map(samples.move)
}
