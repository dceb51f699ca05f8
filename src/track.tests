import ./samples { part }

// Each letter is one step of a phrase, so "aba" skates the same step first and last.
fn steps(letters: Str) -> List<PhraseStep> {
  letters.bytes.flat_map(letter => part(Int(letter), "L>L:1"))
}

// All the steps are in one phrase. draft.tests has passages with several.
fn Track.with_letters(self, start: Size, end: Size, letters: Str) -> Track {
  home = Home { phrase_id: 1, is_mirrored: false }
  homes = Homes { before: List.filled(end - start, home), after: List.filled(letters.size, home) }
  @replaced(start, end, steps(letters), homes)
}

fn ids_after(before: Str, start: Size, end: Size, wanted: Str) -> List<Int> {
  Track().with_letters(0, 0, before).with_letters(start, end, wanted).steps.map(step => step.id)
}

test "a step that's still in the passage keeps its id" {
  expect ids_after("abcd", 1, 3, "xc") == [1, 5, 3, 4]
  expect ids_after("abc", 0, 3, "cab") == [3, 1, 2]
  expect ids_after("abc", 0, 3, "") == []
}

test "a repeat of a step is a step of its own" {
  expect ids_after("ab", 2, 2, "a") == [1, 2, 3]
  expect ids_after("aba", 0, 3, "aaa") == [1, 3, 4]
  expect ids_after("aba", 0, 1, "") == [2, 3]
}

test "it doesn't guess which of two repeats was removed" {
  expect ids_after("aba", 0, 3, "ba") fails pairing.Ambiguous {}
}

test "a removed step's id isn't used again" {
  emptied = Track().with_letters(0, 0, "a").with_letters(0, 1, "")
  expect emptied.with_letters(0, 0, "a").steps[0].id == 2
}
