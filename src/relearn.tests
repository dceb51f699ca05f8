import ./phrase { PhraseStepId }
import ./samples
import ./track { Step }

// Each word is an id and a step, as in "1=L>R:2".
fn steps(text: Str) -> List<Timed> {
  timing.timed(text.words().map(word => Step {
    id: word[..1].to_int() else panic("a sample starts with its id"),
    source: PhraseStepId(0),
    move: samples.move(word[2..]),
  }))
}

fn told(learned: Str, now: Str) -> Text {
  Changes { relearn, dropped } = compare(steps(learned), steps(now))
  lessons = relearn.map(each => "{each.step.id} {each.reason}")
  (lessons + dropped.map(was => "{was.id} dropped")).join(", ")
}

test told {
  "", "1=L>R:1"                        => "1 new"
  "1=L>R:1 2=R>L:1", "1=L>R:1 2=R>L:1" => ""
  "1=L>R:1 2=R>L:1", "1=L>R:2 2=R>L:1" => "1 changed, 2 moved"
  "1=L>R:1 2=R>L:1", "3=R>R:1 2=R>L:1" => "3 new, 1 dropped"
  "1=L>R:1", "2=L>R:1"                 => ""
  "1=L>L:1 2=L>L:1", "2=L>L:1"         => "2 moved, 1 dropped"
  "1=L>L:1 2=L>L:1", "2=L>L:1 1=L>L:1" => ""
  // A new step is only let off for a twin that's dropped, and a dropped one for a twin that's new.
  "1=L>L:1 2=L>L:2", "3=L>L:1 2=L>L:3" => "2 changed"
  "1=L>L:1", "2=L>L:1 1=L>L:1"         => "2 new, 1 moved"
  "1=L>L:1 2=L>L:2", "2=L>L:1"         => "2 changed, 1 dropped"
  "1=L>L:1", "2=L>L:2 3=L>L:1"         => "2 new, 3 new, 1 dropped"
}
