test "a mirror swaps the words for left and right, and the foot of an edge code" {
  (written, image) = each(
    ("LFO three turn", "RFO three turn"),
    ("XB-RFI", "XB-LFI"),
    ("LFO3, RBOI, LB", "RFO3, LBOI, RB"),
    ("Left-foot twizzle, right arm up", "Right-foot twizzle, left arm up"),
    ("LEFTWARD lunge (look Right)", "RIGHTWARD lunge (look Left)"),
    ("Chassé rightward", "Chassé leftward"),
    ("rightwards lunge, L foot, left arm", "rightwards lunge, L foot, right arm"),
    ("LEFT, Leftward", "RIGHT, Rightward"),
    ("éleft_2LFé left's", "éright_2RFé right's"),
  )

  expect mirrored(written) == image and mirrored(image) == written
}

test "a word that only looks like a side is kept" {
  for name in [
    "Upright spin", "leftover", "lfo", "LFX", "L", "LIFO", "XLFO", "clockwise twizzle", "LFo",
    "leftwards", "L F O", "左",
  ] {
    expect mirrored(name) == name
  }
}

test "a side with a stray capital is kept, since a second mirroring couldn't put that back" {
  expect mirrored("LEft rIGHT LeftWard left") == "LEft rIGHT LeftWard right"
}

// ## A plain model

fn plain_word(word: Str) -> Text {
  for (one, other) in [("left", "right"), ("leftward", "rightward")] {
    for (from, to) in [(one, other), (other, one)] {
      if word == from { return to }
      if word == from.upper_ascii() { return to.upper_ascii() }
      if word == from[..1].upper_ascii() + from[1..] { return to[..1].upper_ascii() + to[1..] }
    }
  }

  match word.trim_end_chars(ascii_set("OI")) {
    "LF" | "LB" => word.replace("L", "R")
    "RF" | "RB" => word.replace("R", "L")
    else => word
  }
}

fn plain(name: Str) -> Text {
  var image = "", word = ""
  for char in name.chars {
    if char is 'a'..='z' | 'A'..='Z' {
      word.push_char(char)
    } else {
      image.add("{plain_word(word)}{char}")
      word.clear()
    }
  }

  image + plain_word(word)
}

// The last four are the characters on each side of the alphabet.
const pieces: [Str] = [
  "left",
  "Left",
  "LEFT",
  "lEFT",
  "right",
  "Right",
  "RIGHT",
  "RIght",
  "ward",
  "WARD",
  "L",
  "R",
  "F",
  "B",
  "O",
  "I",
  "LF",
  "RB",
  "o",
  "a",
  "z",
  "A",
  "Z",
  " ",
  "-",
  "3",
  "é",
  "⛸",
  "@",
  "[",
  "`",
  "\{",
]

fn expect_as_the_model(name: Str) {
  expect mirrored(name) == plain(name) and mirrored(mirrored(name)) == name
}

test "every name of three pieces is mirrored as a plain model says, and back again" {
  for first in pieces {
    for second in pieces {
      for third in pieces { expect_as_the_model("{first}{second}{third}") }
    }
  }
}

test "a longer name is mirrored as the model says too" (picks: List<(u8, Bool)>, other: Text) {
  words = picks.map(((pick, ends)) => pieces[Int(pick) % pieces.size] + if ends { " " } else { "" })
  expect_as_the_model(words.join("") + other)
}
