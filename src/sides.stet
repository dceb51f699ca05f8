// The sides in a step's name, such as the L of "LFO three turn", and how a mirror swaps them.

// Returns the word for the other side, if this is a word for one. A stray capital, as in "LEft",
// couldn't be put back by a second mirroring, so that word doesn't count.
table opposite(word: Str) -> Str? {
  "left"      => "right"
  "Left"      => "Right"
  "LEFT"      => "RIGHT"
  "right"     => "left"
  "Right"     => "Left"
  "RIGHT"     => "LEFT"
  "leftward"  => "rightward"
  "Leftward"  => "Rightward"
  "LEFTWARD"  => "RIGHTWARD"
  "rightward" => "leftward"
  "Rightward" => "Leftward"
  "RIGHTWARD" => "LEFTWARD"
  else        => none
}

fn is_edge_code(word: Str) -> Bool {
  word.size >= 2
    and word[0] is 'L' | 'R'
    and word[1] is 'F' | 'B'
    and word.bytes[2..].all(edge => edge is 'O' | 'I')
}

fn add_mirrored(edit image: Text, word: Str) {
  if is_edge_code(word) {
    image.push(if word[0] == 'L' { 'R' } else { 'L' })
    image.add(word[1..])
  } else {
    image.add(opposite(word) else word)
  }
}

const letters = ascii_set_where(byte => byte.is_letter())

// Returns the name with left and right swapped in each of its words.
pub fn mirrored(name: Str) -> Text {
  var image = "", rest = name
  while rest.bytes.find_in(letters) is some(start) {
    end = rest.bytes.skip(start, letters)
    image.add(rest[..start])
    add_mirrored(edit image, rest[start..end])
    rest = rest[end..]
  }

  image.add(rest)
  image
}
