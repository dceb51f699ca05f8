import random
import ./samples { draft_of, phrase_of }

fn ids(draft: Draft, partner: Partner) -> List<Int> {
  draft.tracks.of(partner).steps.map(step => step.id)
}

test "a splice finds the passage for each partner, though their steps differ in number" {
  draft = draft_of([("L>R:1 R>L:1", "l>l:2"), ("L>L:1", "l>r:1 r>l:1"), ("L>R:1", "l>r:1")])
  use = Use { phrase_id: 9, is_mirrored: true, phrase: phrase_of(900, "R>R:4", "r>r:4") }
  spliced = draft.spliced(1, 2, [use])
  expect spliced.sections.map(section => section.phrase_id) == [0, 9, 2]
  expect ids(spliced, :lead) == [1, 2, 5, 4] and ids(spliced, :follow) == [1, 5, 4]
  expect spliced.tracks.follow.steps[1].move == samples.move("l>l:4")
}

test "an edit reaches each use of its phrase, whichever way round that is" {
  turn = Use { phrase_id: 9, is_mirrored: false, phrase: phrase_of(900, "L>R:1", "L>R:1") }
  draft = draft_of([("L>L:1", "L>L:1")]).spliced(1, 1, [turn, Use { ..turn, is_mirrored: true }])
  edited = draft.with_phrase(9, phrase_of(900, "L>R:2 R>r:1", "L>R:1"))
  expect ids(edited, :lead) == [1, 2, 4, 3, 5] and edited.tracks.follow == draft.tracks.follow
  expect edited.tracks.lead.steps.map(step => step.move)
    == "L>L:1 L>R:2 R>r:1 R>L:2 L>l:1".words().map(samples.move)
}

// ## Where a splice puts each section's feedback

// The copies have the original's steps, so only their sections tell them apart.
type Choice = original | plain_copy | mirrored_copy | unrelated
data Pick { choice: Choice, is_mirrored: Bool }
type Picks = List<Pick> where it.size <= 5

fn uses_of(picks: [Pick]) -> List<Use> {
  picks.map(pick => Use {
    phrase_id: Int(pick.choice),
    is_mirrored: pick.is_mirrored,
    phrase: phrase_of(if pick.choice is :unrelated { 100 } else { 0 }, "L>R:1 R>L:1", "l>r:2")
      .mirrored_if(pick.choice is :mirrored_copy),
  })
}

// Replaces `passage` in a draft that has one more section at each end. For each of its sections,
// returns the position in `added` of the one that now has all its steps, for both partners.
fn destinations(passage: [Pick], added: [Pick]) -> List<Int?> {
  edge = uses_of([Pick { choice: :original, is_mirrored: false }])
  before = Draft().spliced(0, 0, edge + uses_of(passage) + edge)
  after = before.spliced(1, 1 + passage.size, uses_of(added))
  List.filled_by(passage.size, was => {
    List
      .filled_by(added.size, now => section_ids(after, 1 + now))
      .find(section_ids(before, 1 + was))
  })
}

fn section_ids(draft: Draft, at: Size) -> List<List<Int>> {
  Partner.all.map(who => draft.steps_in(at, who).map(step => step.id))
}

test "a phrase keeps its own feedback, however a passage is reordered and added to" (
  passage: Picks,
  extra: Picks,
  seed: u64,
) {
  var added = passage + extra, rng = random.new(seed)
  rng.shuffle(edit added)
  went = destinations(passage, added)
  for was, pick in passage {
    now = went[was] else panic("a section that's still there lost its steps")
    expect added[now].choice == pick.choice

    // With a phrase that was there both ways round, this could also be each being mirrored in
    // place.
    if not passage.has(Pick { ..pick, is_mirrored: not pick.is_mirrored }) {
      expect added[now] == pick
    }

    for earlier in 0..was {
      if passage[earlier] == pick { expect went[earlier] is some(at) and at < now }
    }
  }
}

test "changing one section of a passage moves no feedback to another" (
  head: Picks,
  was: Pick,
  now: Pick,
  tail: Picks,
) {
  if was.choice is :unrelated or now.choice is :unrelated { return }
  went = destinations(head + [was] + tail, head + [now] + tail)
  expect went == List.filled_by(went.size, at => some(at))
}

test "a splice that's accepted never gives a copy the feedback of a phrase that stays" (
  passage: Picks,
  added: Picks,
) {
  went = destinations(passage, added) catch _ { return }
  for was, pick in passage {
    [before, after] = [passage, added].map(picks => picks.count(each => each.choice == pick.choice))
      else panic("there are two")
    if after >= before {
      expect went[was] is some(now) and added[now].choice == pick.choice
    }
  }
}

test "it doesn't guess whether a phrase stayed, if its copies are replaced by it and it by a copy" {
  [own, copied] = [Choice.original, :plain_copy].map(choice => Pick { choice, is_mirrored: false })
    else panic("there are two")
  expect destinations([copied, copied, own], [own, own, copied]) fails _
}

// ## Saying which section a phrase was

// An edited copy keeps one of the lead's two steps, and has a new one for the follow.
fn use_of(pick: Pick, is_edited: Bool) -> Use {
  use = uses_of([pick])[0]
  if not is_edited { return use }
  var phrase = phrase_of(200, "L>R:1 R>R:1", "l>l:2")
  phrase.parts.lead[0] = use.phrase.parts.lead[0]
  Use { ..use, phrase_id: use.phrase_id + 10, phrase }
}

// The passage has a section for each `was`. The splice has a phrase for each `now`, in another
// order, with that section as its origin if `has_origin`.
data Fate { was: (Pick, Bool)?, now: (Pick, Bool)?, has_origin: Bool }
type Fates = List<Fate> where it.size <= 6

// A splice in a draft that has one more section at each end of the passage.
data Case { before: Draft, passage: List<Use>, added: List<Use> }

fn Case.new(passage: [Use], added: [Use]) -> Case {
  edge = uses_of([Pick { choice: :original, is_mirrored: false }])
  Case { before: Draft().spliced(0, 0, edge + passage + edge), passage, added }
}

fn case_of(fates: [Fate], seed: u64) -> Case {
  var passage = List<Use>(), added = List<Use>(), rng = random.new(seed)
  for Fate { was, now, has_origin } in fates {
    if was is some((pick, is_edited)) { passage.push(use_of(pick, is_edited)) }
    if now is some((pick, is_edited)) {
      origin = if has_origin and was is not none { some(passage.size) } else { none }
      added.push(Use { ..use_of(pick, is_edited), origin })
    }
  }

  rng.shuffle(edit added)
  Case(passage, added)
}

fn Case.after(self) -> Draft { @before.spliced(1, 1 + @passage.size, @added) }

test "a named section's steps go to its phrase or are removed, and that phrase's others are new" (
  fates: Fates,
  seed: u64,
) {
  case = case_of(fates, seed)
  after = case.after() catch _ { return }
  for at, use in case.added {
    origin = use.origin else continue
    for who in Partner.all {
      (then, now) = (case.before.steps_in(origin, who), after.steps_in(1 + at, who))
      for step in now {
        match then.first_where(was => was.source == step.source) {
          some(was) => expect step.id == was.id
          none => expect step.id >= case.before.tracks.of(who).next_id
        }
      }

      for was in then {
        expect after.tracks.of(who).has(was.id) == now.any(step => step.source == was.source)
      }
    }
  }
}

// For each step that a phrase with no origin puts in, its position among the steps of the sections
// that aren't origins, or none if it's new. The whole is none if the splice is refused.
fn Case.other_pairs(self, who: Partner) -> List<Int?>? {
  after = @after() catch _ { return none }
  var then = List<Step>(), now = List<Step>()
  for at in 1..=@passage.size {
    if not @added.any(use => use.origin == at) { then.extend(@before.steps_in(at, who)) }
  }

  for at, use in @added {
    if use.origin is none { now.extend(after.steps_in(1 + at, who)) }
  }

  now.map(step => then.find_where(was => was.id == step.id))
}

test "the rest of a passage is paired or refused as if the named sections weren't there" (
  fates: Fates,
  seed: u64,
) {
  case = case_of(fates, seed)
  var passage = List<Use>()
  for at, use in case.passage {
    if not case.added.any(each => each.origin == 1 + at) { passage.push(use) }
  }

  rest = Case(passage, case.added.filter(use => use.origin is none))
  for who in Partner.all { expect case.other_pairs(who) == rest.other_pairs(who) }
}
