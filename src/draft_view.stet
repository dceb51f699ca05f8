// What a coach is shown of a draft.
import json { Json }
import server/row_ids { Id }
import ./access { Programs }
import ./draft { Section }
import ./drafts { Program }
import ./moves { Beats }
import ./pair { Pair }
import ./timing { Timed }

pub data DraftView is Json {
  id: Id<Programs>,
  revision: Int,
  name: Text,
  beats: Pair<Beats>,
  sections: List<Section>,
  steps: Pair<List<Timed>>,
}

pub DraftView is row_ids.Searchable { skip steps }

pub fn of(program: Program) -> DraftView {
  draft = program.draft.value
  DraftView {
    id: Id(program.id),
    revision: program.revision,
    name: program.name,
    beats: draft.tracks.map(track => timing.total_beats(track.steps)),
    sections: draft.sections,
    steps: draft.tracks.map(track => timing.timed(track.steps)),
  }
}
