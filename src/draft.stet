// A program as its coach is working on it. Its steps needn't connect yet.
import json { Json }
import ./accents { Accents }
import ./pair { Pair, Partner }
import ./phrase { Phrase, PhraseStep }
import ./track { Step, Track }

pub const max_sections = 200
pub const max_steps = 1000  // For each partner.

// One use of a phrase. `sizes` says how many steps it gives each partner.
pub data Section is Json { phrase_id: Int, is_mirrored: Bool, sizes: Pair<u8> }

pub type Draft {
  pub readonly sections: List<Section>,
  pub readonly tracks: Pair<Track>,
  pub accents: Accents = [],
}
  claim @sections.sum(section => section.sizes.lead) == @tracks.lead.steps.size
  claim @sections.sum(section => section.sizes.follow) == @tracks.follow.steps.size

pub Draft is Json { is_saved = true }

pub fn Draft.new() -> Draft {
  Draft { sections: [], tracks: Pair { lead: Track(), follow: Track() } }
}

// How many steps that partner skates in the first `count` sections.
pub spec fn Draft.steps_before(self, count: Int, partner: Partner) -> Int {
  if not 0 <= count <= @sections.size { return 0 }
  if partner is :lead {
    @sections[..count].sum(each => each.sizes.lead)
  } else {
    @sections[..count].sum(each => each.sizes.follow)
  }
}

// Returns the position in that partner's track at which a section starts.
pub fn Draft.start_of(self, section: Size, partner: Partner) -> Size {
  claim result == @steps_before(section, partner)

  match partner {
    :lead => @sections[..section].sum(each => each.sizes.lead)
    :follow => @sections[..section].sum(each => each.sizes.follow)
  }
}

// A phrase as it is in the library, and which way round to skate it.
pub data Use { phrase_id: Int, is_mirrored: Bool, phrase: Phrase }

spec fn begins_and_ends_with(steps: [Step], head: [Step], tail: [Step]) -> Bool {
  head.size + tail.size <= steps.size
    and steps[..head.size] == head
    and steps[steps.size - tail.size..] == tail
}

// Returns this draft with `uses` in place of the sections in `from..to`.
pub fn Draft.spliced(self, from: Size, to: Size, uses: [Use]) -> Draft {
  require from <= to <= @sections.size

  claim if succeeds { result.accents == @accents }

  // Neither partner's steps change outside the passage.
  claim if succeeds {
    every partner: Partner {
      begins_and_ends_with(
        result.tracks.of(partner).steps,
        @tracks.of(partner).steps[..@start_of(from, partner)],
        @tracks.of(partner).steps[@start_of(to, partner)..],
      )
    }
  }

  var added = List<Section>(), lead = List<PhraseStep>(), follow = List<PhraseStep>()
  for use in uses {
    invariant added.sum(section => section.sizes.lead) == lead.size
    invariant added.sum(section => section.sizes.follow) == follow.size

    parts = use.phrase.mirrored_if(use.is_mirrored).parts
    sizes = Pair { lead: u8(parts.lead.size), follow: u8(parts.follow.size) }
    added.push(Section { phrase_id: use.phrase_id, is_mirrored: use.is_mirrored, sizes })
    lead.extend(parts.lead)
    follow.extend(parts.follow)
  }

  Draft {
    sections: @sections[..from] + added + @sections[to..],
    tracks: Pair {
      lead: @tracks.lead.replaced(@start_of(from, :lead), @start_of(to, :lead), lead),
      follow: @tracks.follow.replaced(@start_of(from, :follow), @start_of(to, :follow), follow),
    },
    accents: copy @accents,
  }
}

// Returns this draft with the new steps of a phrase wherever it's used.
pub fn Draft.with_phrase(self, phrase_id: Int, edited: Phrase) -> Draft {
  var draft = self
  for at, section in @sections {
    if section.phrase_id != phrase_id { continue }
    use = Use { phrase_id, is_mirrored: section.is_mirrored, phrase: edited }
    draft = draft.spliced(at, at + 1, [use]) catch _ { panic("no phrase has a step twice") }
  }

  draft
}

pub fn Draft.is_too_long(self) -> Bool {
  @sections.size > max_sections
    or max(@tracks.lead.steps.size, @tracks.follow.steps.size) > max_steps
}
