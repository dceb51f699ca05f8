// The sides in a step's name, such as the L of "LFO three turn", and how a mirror swaps them.
part proofs/sides

// ## What a mirror does to a name

spec fn word_size(text: [u8]) -> Int {
  claim 0 <= result <= text.size and (result == text.size or not text[result].is_letter())
  claim every at in 0..result { text[at].is_letter() }

  if text.size > 0 and text[0].is_letter() { 1 + word_size(text[1..]) } else { 0 }
}

spec fn is_code(word: [u8]) -> Bool {
  word.size >= 2
    and (word[0] == 'L' or word[0] == 'R')
    and (word[1] == 'F' or word[1] == 'B')
    and every at in 2..word.size { word[at] == 'O' or word[at] == 'I' }
}

// If `word` is one of the two, returns the other.
spec fn swapped(word: [u8], one: [u8], other: [u8]) -> [u8]? {
  if word == one { other } else if word == other { one } else { none }
}

spec fn word_image(word: [u8]) -> [u8] {
  if is_code(word) {
    return (if word[0] == 'L' { "R".bytes } else { "L".bytes }) + word[1..]
  }

  swapped(word, "left", "right")
    else swapped(word, "Left", "Right")
    else swapped(word, "LEFT", "RIGHT")
    else swapped(word, "leftward", "rightward")
    else swapped(word, "Leftward", "Rightward")
    else swapped(word, "LEFTWARD", "RIGHTWARD")
    else word
}

// Each word is mirrored, and whatever ends it is kept.
pub spec fn image_of(name: [u8]) -> [u8] {
  opaque

  end = word_size(name)
  if end == name.size { return word_image(name) }
  word_image(name[..end]) + [name[end]] + image_of(name[end + 1..])
}

// How many of a word's first letters name a side.
spec fn side_size(word: [u8]) -> Int {
  claim 0 <= result <= word.size

  if word.equals_no_case_ascii("left") or word.equals_no_case_ascii("leftward") { return 4 }
  if word.equals_no_case_ascii("right") or word.equals_no_case_ascii("rightward") { return 5 }
  if is_code(word) { 1 } else { 0 }
}

spec fn blanked(word: [u8]) -> [u8] {
  if side_size(word) == 0 { word } else { [u8(0xff)] + word[side_size(word)..] }
}

// The name with a blank for each side. That's a byte which no text has.
pub spec fn without_sides(name: [u8]) -> [u8] {
  opaque

  end = word_size(name)
  if end == name.size { return blanked(name) }
  blanked(name[..end]) + [name[end]] + without_sides(name[end + 1..])
}

// ## Mirroring

// Returns the word for the other side, if this is a word for one. A stray capital, as in "LEft",
// couldn't be put back by a second mirroring, so that word doesn't count.
table opposite(word: Str) -> Str? {
  "left"      => "right"
  "Left"      => "Right"
  "LEFT"      => "RIGHT"
  "right"     => "left"
  "Right"     => "Left"
  "RIGHT"     => "LEFT"
  "leftward"  => "rightward"
  "Leftward"  => "Rightward"
  "LEFTWARD"  => "RIGHTWARD"
  "rightward" => "leftward"
  "Rightward" => "Leftward"
  "RIGHTWARD" => "LEFTWARD"
  else        => none
}

fn is_edge_code(word: Str) -> Bool {
  claim result == is_code(word)

  word.size >= 2
    and word[0] is 'L' | 'R'
    and word[1] is 'F' | 'B'
    and word.bytes[2..].all(edge => edge is 'O' | 'I')
}

fn add_mirrored(edit image: Text, word: Str) {
  claim image.bytes == (old image).bytes + word_image(word)

  if is_edge_code(word) {
    image.push(if word[0] == 'L' { 'R' } else { 'L' })
    image.add(word[1..])
  } else {
    image.add(opposite(word) else word)
  }
}

const letters = ascii_set_where(byte => byte.is_letter())

// Returns the name with left and right swapped in each of its words.
pub fn mirrored(name: Str) -> Text {
  claim result.bytes == image_of(name)

  // Nothing but the sides changes, and a second mirroring puts those back.
  claim without_sides(result) == without_sides(name) by { only_sides_change(name) }
  claim image_of(result) == name.bytes by { image_of_an_image(name) }

  var image = "", rest = name
  while rest.bytes.find_in(letters) is some(start) {
    invariant image.bytes + image_of(rest) == image_of(name)

    end = rest.bytes.skip(start, letters)
    proof gap_is_kept(rest, start)
    proof first_word_is_mirrored(rest.bytes[start..], end - start)
    image.add(rest[..start])
    add_mirrored(edit image, rest[start..end])
    rest = rest[end..]
  }

  proof gap_is_kept(rest, rest.size)
  image.add(rest)
  image
}
