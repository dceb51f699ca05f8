import random
import ./samples { draft_of, phrase_of }

fn ids(draft: Draft, partner: Partner) -> List<Int> {
  draft.tracks.of(partner).steps.map(step => step.id)
}

test "a splice finds the passage for each partner, though their steps differ in number" {
  draft = draft_of([("L>R:1 R>L:1", "l>l:2"), ("L>L:1", "l>r:1 r>l:1"), ("L>R:1", "l>r:1")])
  use = Use { phrase_id: 9, is_mirrored: true, phrase: phrase_of(900, "R>R:4", "r>r:4") }
  spliced = draft.spliced(1, 2, [use])
  expect spliced.sections.map(section => section.phrase_id) == [0, 9, 2]
  expect ids(spliced, :lead) == [1, 2, 5, 4] and ids(spliced, :follow) == [1, 5, 4]
  expect spliced.tracks.follow.steps[1].move == samples.move("l>l:4")
}

test "an edit reaches each use of its phrase, whichever way round that is" {
  turn = Use { phrase_id: 9, is_mirrored: false, phrase: phrase_of(900, "L>R:1", "L>R:1") }
  draft = draft_of([("L>L:1", "L>L:1")]).spliced(1, 1, [turn, Use { ..turn, is_mirrored: true }])
  edited = draft.with_phrase(9, phrase_of(900, "L>R:2 R>r:1", "L>R:1"))
  expect ids(edited, :lead) == [1, 2, 4, 3, 5] and edited.tracks.follow == draft.tracks.follow
  expect edited.tracks.lead.steps.map(step => step.move)
    == "L>L:1 L>R:2 R>r:1 R>L:2 L>l:1".words().map(samples.move)
}

// ## Where a splice puts each section's feedback

// The copies have the original's steps, so only their sections tell them apart.
type Choice = original | plain_copy | mirrored_copy | unrelated
data Pick { choice: Choice, is_mirrored: Bool }
type Picks = List<Pick> where it.size <= 5

fn uses_of(picks: [Pick]) -> List<Use> {
  picks.map(pick => Use {
    phrase_id: Int(pick.choice),
    is_mirrored: pick.is_mirrored,
    phrase: phrase_of(if pick.choice is :unrelated { 100 } else { 0 }, "L>R:1 R>L:1", "l>r:2")
      .mirrored_if(pick.choice is :mirrored_copy),
  })
}

// Replaces `passage` in a draft that has one more section at each end. For each of its sections,
// returns the position in `added` of the one that now has all its steps, for both partners.
fn destinations(passage: [Pick], added: [Pick]) -> List<Int?> {
  edge = uses_of([Pick { choice: :original, is_mirrored: false }])
  before = Draft().spliced(0, 0, edge + uses_of(passage) + edge)
  after = before.spliced(1, 1 + passage.size, uses_of(added))
  List.filled_by(passage.size, was => {
    List
      .filled_by(added.size, now => section_ids(after, 1 + now))
      .find(section_ids(before, 1 + was))
  })
}

fn section_ids(draft: Draft, at: Size) -> List<List<Int>> {
  Partner.all.map(who => copy ids(draft, who)[draft.start_of(at, who)..draft.start_of(at + 1, who)])
}

test "a phrase keeps its own feedback, however a passage is reordered and added to" (
  passage: Picks,
  extra: Picks,
  seed: u64,
) {
  var added = passage + extra, rng = random.new(seed)
  rng.shuffle(edit added)
  went = destinations(passage, added)
  for was, pick in passage {
    now = went[was] else panic("a section that's still there lost its steps")
    expect added[now].choice == pick.choice

    // With a phrase that was there both ways round, this could also be each being mirrored in
    // place.
    if not passage.has(Pick { ..pick, is_mirrored: not pick.is_mirrored }) {
      expect added[now] == pick
    }

    for earlier in 0..was {
      if passage[earlier] == pick { expect went[earlier] is some(at) and at < now }
    }
  }
}

test "changing one section of a passage moves no feedback to another" (
  head: Picks,
  was: Pick,
  now: Pick,
  tail: Picks,
) {
  if was.choice is :unrelated or now.choice is :unrelated { return }
  went = destinations(head + [was] + tail, head + [now] + tail)
  expect went == List.filled_by(went.size, at => some(at))
}

test "a splice that's accepted never gives a copy the feedback of a phrase that stays" (
  passage: Picks,
  added: Picks,
) {
  went = destinations(passage, added) catch _ { return }
  for was, pick in passage {
    [before, after] = [passage, added].map(picks => picks.count(each => each.choice == pick.choice))
      else panic("there are two")
    if after >= before {
      expect went[was] is some(now) and added[now].choice == pick.choice
    }
  }
}

test "it doesn't guess whether a phrase stayed, if its copies are replaced by it and it by a copy" {
  [own, copied] = [Choice.original, :plain_copy].map(choice => Pick { choice, is_mirrored: false })
    else panic("there are two")
  expect destinations([copied, copied, own], [own, own, copied]) fails _
}
