// A phrase is a short sequence of steps for each partner.
import json { Json }
import ./moves { Move }
import ./pair { Pair }

// A step keeps its id when its phrase is edited, mirrored or copied. That's how a program knows it
// for the same step.
pub type PhraseStepId = distinct Int
pub data PhraseStep is Json { id: PhraseStepId, move: Move }

pub const max_phrase_steps = 32

// One partner's steps.
pub type Part = List<PhraseStep> where 1 <= it.size <= max_phrase_steps

pub data Phrase { parts: Pair<Part> }
pub Phrase is Json { is_saved = true }

// Returns the position of the first step that doesn't begin as the previous one ends.
pub fn first_break(part: Part) -> Int? {
  claim (result is none) == connects(part)

  for at in 1..part.size {
    if part[at].move.start != part[at - 1].move.end { return at }
  }

  none
}

pub spec fn connects(steps: [PhraseStep]) -> Bool {
  every at in 1..steps.size { steps[at].move.start == steps[at - 1].move.end }
}

spec fn is_mirror_image(image: [PhraseStep], steps: [PhraseStep]) -> Bool {
  image.size == steps.size and every at, step in steps {
    image[at].id == step.id and image[at].move == step.move.mirrored()
  }
}

fn mirrored_part(part: Part) -> Part {
  part.map(step => PhraseStep { id: step.id, move: step.move.mirrored() })
}

pub fn Phrase.mirrored(self) -> Phrase {
  claim is_mirror_image(result.parts.lead, @parts.lead)
  claim is_mirror_image(result.parts.follow, @parts.follow)

  // Mirroring neither makes a break nor hides one.
  claim connects(result.parts.lead) == connects(@parts.lead)
  claim connects(result.parts.follow) == connects(@parts.follow)

  Phrase { parts: Pair { lead: mirrored_part(@parts.lead), follow: mirrored_part(@parts.follow) } }
}

pub fn Phrase.mirrored_if(self, is_mirrored: Bool) -> Phrase {
  if is_mirrored { @mirrored() } else { self }
}

pub fn Phrase.is_own_mirror_image(self) -> Bool {
  claim result == (@mirrored() == self)

  @parts.lead.all(step => step.move.mirrored() == step.move)
    and @parts.follow.all(step => step.move.mirrored() == step.move)
}

pub proof fn mirroring_twice_gives_the_original(phrase: Phrase) {
  claim phrase.mirrored().mirrored() == phrase
}
