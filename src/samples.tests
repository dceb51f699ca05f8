// A shorthand for the tests' steps. "L>R:2" goes from the left foot to the right in two beats, and
// B is both feet. A capital letter travels forward and a small one backward. The hold is a waltz
// hold, unless the letter is followed by k for a kilian hold, q for a reverse one, h for hand in
// hand or a for apart, as in "L>Rk:2". A step is called "stroke", unless it ends with a name, as
// in "L>R:2:LFO".
import ./draft { Draft, Use }
import ./moves { Beats, Length, Move, Stance }
import ./pair { Pair }
import ./phrase { Part, Phrase, PhraseStep, PhraseStepId }

pub fn stance(text: Str) -> Stance {
  letter = text[..1]
  Stance {
    foot: match letter {
      "L" | "l" => :left
      "B" | "b" => :both
      else => :right
    },
    direction: if letter == letter.upper_ascii() { :forward } else { :backward },
    hold: match text[1..] {
      "k" => :kilian
      "q" => :reverse_kilian
      "h" => :hand_in_hand
      "a" => :apart
      else => :waltz
    },
  }
}

pub fn move(text: Str) -> Move {
  fields = text.replace(">", ":").split(':').map(field => copy field)
  [start, end, length, ..] = fields else panic("a sample has two stances and its beats")
  beats = Beats.read(length) else panic("a sample has its beats after the colon")
  Move { name: fields.get(3) else "stroke", start: stance(start), end: stance(end), beats }
}

// The steps are separated by spaces, and numbered from `first_id`.
pub fn part(first_id: Int, text: Str) -> Part {
  words = text.words().list()
  List.filled_by(words.size, at => PhraseStep {
    id: PhraseStepId(first_id + at),
    move: move(words[at]),
  })
}

pub fn phrase_of(first_id: Int, lead: Str, follow: Str) -> Phrase {
  Phrase { parts: Pair { lead: part(first_id, lead), follow: part(first_id + 50, follow) } }
}

// Each item is a different phrase, as the lead's steps and the follow's.
pub fn draft_of(phrases: [(Text, Text)]) -> Draft {
  Draft().spliced(0, 0, List.filled_by(phrases.size, at => Use {
    phrase_id: at,
    is_mirrored: false,
    phrase: phrase_of(at * 100, phrases[at].0, phrases[at].1),
  }))
}
