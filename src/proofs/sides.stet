// Lemmas that are only needed inside the proofs about the sides in a name.
part of sides

spec fn is_word(text: [u8]) -> Bool {
  every byte in text { byte.is_letter() }
}

proof fn word_is_mirrored(word: [u8]) {
  require is_word(word)
  claim is_word(word_image(word))
  claim word_image(word_image(word)) == word
  claim blanked(word_image(word)) == blanked(word)
}

proof fn word_ends_at(text: [u8], end: Int) {
  require 0 <= end <= text.size and is_word(text[..end])
  require end == text.size or not text[end].is_letter()
  claim word_size(text) == end
}

proof fn gap_is_kept(text: [u8], end: Int) {
  require 0 <= end <= text.size and every at in 0..end { not text[at].is_letter() }
  decreases end
  claim image_of(text) == text[..end] + image_of(text[end..])
  claim if end == text.size { image_of(text) == text }

  if end > 0 { gap_is_kept(text[1..], end - 1) }
}

proof fn first_word_is_mirrored(text: [u8], end: Int) {
  require 0 <= end <= text.size and is_word(text[..end])
  require end == text.size or not text[end].is_letter()
  claim image_of(text) == word_image(text[..end]) + image_of(text[end..])
}

// A name's image splits into words just as the name does.
proof fn image_splits_alike(name: [u8]) {
  spec end = word_size(name)
  spec first = word_image(name[..end])
  claim word_size(image_of(name)) == first.size
  claim image_of(name)[..first.size] == first
  claim if end == name.size {
    image_of(name) == first
  } else {
    image_of(name).size > first.size
      and image_of(name)[first.size] == name[end]
      and image_of(name)[first.size + 1..] == image_of(name[end + 1..])
  }

  word_ends_at(image_of(name), first.size)
}

proof fn image_of_an_image(name: [u8]) {
  decreases name.size
  claim image_of(image_of(name)) == name

  spec end = word_size(name)
  image_splits_alike(name)
  word_is_mirrored(name[..end])
  if end < name.size { image_of_an_image(name[end + 1..]) }
}

proof fn only_sides_change(name: [u8]) {
  decreases name.size
  claim without_sides(image_of(name)) == without_sides(name)

  spec end = word_size(name)
  image_splits_alike(name)  // So the two can be compared a word at a time.
  word_is_mirrored(name[..end])
  if end < name.size { only_sides_change(name[end + 1..]) }
}
