import ./samples { draft_of }

fn clashes_in(lead: Str, follow: Str) -> List<Clash> {
  clashes(timing.both_timed(draft_of([(lead, follow)]).tracks))
}

test "a partner who's changing hold has none to clash with" {
  expect clashes_in("Bh>B:4", "Bh>B:2 B>B:2") == []
  expect clashes_in("Bh>B:2 B>B:2", "Bh>B:4") == []
}

test "the ending holds are compared if the partners finish together" {
  expect clashes_in("Bh>B:4", "Bh>B:2 B>Ba:2") == [Clash { beat: 5, lead: :waltz, follow: :apart }]
  expect clashes_in("Bh>B:4", "Bh>B:2 B>Ba:2.01") == []
}

test "a partner who has finished has no hold" {
  expect clashes_in("B>B:4", "Ba>Ba:2 Ba>Ba:2 Ba>Ba:2") == [
    Clash { beat: 1, lead: :waltz, follow: :apart },
    Clash { beat: 3, lead: :waltz, follow: :apart },
  ]
  expect clashes_in("Ba>Ba:2 Ba>Ba:2 Ba>Ba:2", "B>B:4") == [
    Clash { beat: 1, lead: :apart, follow: :waltz },
    Clash { beat: 3, lead: :apart, follow: :waltz },
  ]
}

test "a clash may fall between two beats, and a hold clashes with its reverse" {
  expect clashes_in("L>Lk:0.25 Lk>L:1", "r>rq:0.2 rq>rq:0.3 rq>r:0.75")
    == [Clash { beat: 1.25, lead: :kilian, follow: :reverse_kilian }]
}
