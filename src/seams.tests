import ./samples { draft_of, phrase_of, stance }

test "a seam is broken if either partner's ends disagree" {
  draft =
    draft_of([("L>R:1", "l>l:1"), ("R>R:1 R>L:1", "l>r:2"), ("L>L:1", "R>R:1"), ("R>R:1", "R>R:1")])
  expect broken_seams(draft).map(seam => seam.at) == [2, 3]
  expect broken_seams(draft_of([])) == []
}

test "each way that the ends disagree is named" {
  expect disagreements(stance("L"), stance("r")) == [:foot, :direction]
  expect disagreements(stance("L"), Stance { ..stance("L"), hold: :kilian }) == [:hold]
}

// The links are numbered from 1, and a mirrored one is returned as a negative number.
fn offered(totals: Pair<Beats>, library: [(Text, Text)]) -> List<Int> {
  seam = broken_seams(draft_of([("L>L:1", "L>L:1"), ("R>R:1", "R>R:1")]))[0]
  var links = List<Link>()
  for at, (lead, follow) in library {
    links.append(both_ways(at + 1, "link", phrase_of(1, lead, follow)))
  }

  offers(seam, totals, links)
    .map(link => if link.use.is_mirrored { -link.use.phrase_id } else { link.use.phrase_id })
}

test "a link has to fit both partners at both ends, as written or mirrored" {
  library: List<(Text, Text)> = [
    ("L>R:1", "L>L:1"),
    ("L>r:1", "L>R:1"),
    ("R>L:2", "R>L:2"),
    ("L>R:3", "L>l:1 l>R:2"),
  ]
  expect offered(Pair { lead: 2, follow: 2 }, library) == [-3, 4]
}

test "a link that evens the partners' beats comes before a shorter one" {
  library: List<(Text, Text)> = [("L>R:2", "L>R:2"), ("L>R:1", "L>R:1"), ("L>R:3", "L>R:5")]
  expect offered(Pair { lead: 4, follow: 2 }, library) == [3, 2, 1]
  expect offered(Pair { lead: 2, follow: 2 }, library) == [2, 1, 3]
}
