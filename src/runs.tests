import ./samples

fn both<T: Copy>(value: T) -> Pair<T> { Pair { lead: value, follow: value } }

fn on(foot: Str) -> Stances { both(samples.stance(foot)) }

fn span(text: Str, steps: Pair<Size> = both(1)) -> Span {
  move = samples.move(text)
  Span { start: both(move.start), end: both(move.end), beats: both<Beats>(move.beats), steps }
}

// From the left foot to the left foot, in a draft that has plenty of room.
fn gap_of(beats: Beats, middle: Middle? = none) -> Gap {
  Gap {
    start: on("L"),
    middle,
    end: on("L"),
    beats: both(beats),
    spare_sections: 100,
    spare_steps: both(100),
  }
}

// Each run's links, with a bar for the middle.
fn shown(gap: Gap, library: [Span]) -> List<Text> {
  found = find(gap, library, Limits { runs: 100, work: 1000 })
  expect not found.is_cut_short
  found.runs.map(run => {
    links = run.links.map(link => "{link}")
    "{links[..run.before].join("")}|{links[run.before..].join("")}"
  })
}

test "runs are in order of size, then of how many go before the middle, and then of their links" {
  library = [span("L>L:1"), span("L>R:1"), span("R>L:1"), span("L>L:2")]
  middle = Middle { start: on("L"), end: on("L") }
  expect shown(gap_of(2, middle), library) == ["|3", "3|", "|00", "|12", "0|0", "00|", "12|"]
  expect shown(gap_of(2), library) == ["|3", "|00", "|12"]
  expect shown(gap_of(2, Middle { ..middle, beats_before: both<Beats>(1) }), library) == ["0|0"]
}

test "a run has from none to three links" {
  expect shown(gap_of(0), [span("L>L:1")]) == ["|"]
  expect shown(gap_of(3), [span("L>L:1")]) == ["|000"]
  expect shown(gap_of(each(-1, 4)), [span("L>L:1")]) == []
}

test "an open end connects with anything" {
  library = [span("L>R:1"), span("R>L:1"), span("R>R:1")]
  expect shown(Gap { ..gap_of(1), start: none }, library) == ["|1"]
  expect shown(Gap { ..gap_of(1), end: none }, library) == ["|0"]
  expect shown(Gap { ..gap_of(1), start: none, end: none }, library) == ["|0", "|1", "|2"]
}

test "a run has to fit in the sections and each partner's steps that are spare" {
  library = [(1, 3), (3, 1), (2, 2)].map(((lead, follow)) => span("L>L:1", Pair { lead, follow }))
  expect shown(Gap { ..gap_of(2), spare_steps: both(4) }, library) == ["|01", "|10", "|22"]
  expect shown(Gap { ..gap_of(2), spare_steps: Pair { lead: 6, follow: 2 } }, library) == ["|11"]
  expect shown(Gap { ..gap_of(2), spare_sections: 1 }, library) == []
}

test "a repeated step is put back in full or not at all, by any links that have it" {
  twice = Repeat { partner: :follow, source: PhraseStepId(7), count: 2 }
  library = [Span { ..span("L>L:1"), repeats: Set.of([twice]) }, span("L>L:1")]
  expect shown(gap_of(2), library) == ["|00", "|11"]
  expect shown(gap_of(3), library) == ["|000", "|001", "|010", "|100", "|111"]
  expect shown(gap_of(2), [library[0], library[0]]) == ["|00", "|01", "|10", "|11"]
}

test "a search that's cut short says so, and has missed nothing up to there" {
  (library, work) = ([span("L>L:1"), span("L>L:2"), span("L>L:1")], each(0..30))
  all = find(gap_of(3), library, Limits { runs: 100, work: 1000 }).runs
  found = find(gap_of(3), library, Limits { runs: 100, work })
  expect found.work <= work and found.runs == all[..found.runs.size]
  expect found.is_cut_short or found.runs == all
}

test "a search stops once it has enough" {
  found = find(gap_of(2), [span("L>L:1"), span("L>L:1")], Limits { runs: 3, work: 1000 })
  expect found.is_cut_short and found.runs.map(run => run.links) == [[0, 0], [0, 1], [1, 0]]
}
