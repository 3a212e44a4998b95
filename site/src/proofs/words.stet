part of words

// A space follows every word, so one key's letters can't stop in the middle of another's word.
proof fn letters_follow_words(short: Key, long: Key) {
  claim long.letters.starts_with(short.letters) == short.words().is_prefix_of(long.words())

  spelled_from_words(long)
  if long.letters.starts_with(short.letters) and not short.letters.is_empty() {
    head = short.letters.bytes[..short.letters.size - 1]
    parts_join(head, ' ', [])
    parts_join(head, ' ', long.letters.bytes[short.letters.size..])
  }

  if short.words().is_prefix_of(long.words()) {
    prove long.words() == short.words() + long.words()[short.words().size..]
  }
}

proof fn spelled_from_words(key: Key) {
  claim key.letters == key.words().flat_map(word => word + " ")

  parts_rejoin(key.letters, key.letters.parts(' '), " ")
  if not key.letters.is_empty() {
    parts_join(key.letters.bytes[..key.letters.size - 1], ' ', [])
  }

  joined_with_last(key.words(), [])
}

proof fn joined_with_last(words: [[u8]], last: [u8]) {
  claim (words + [last]).join(" ") == words.flat_map(word => word + " ") + last

  if words.size > 0 {
    joined_with_last(words[..words.size - 1], words[words.size - 1])
  }
}

proof fn word_is_added(letters: [u8], word: [u8]) {
  require letters.is_empty() or letters.last() == ' '
  require not word.has(' ')
  claim words_in(letters + word + " ") == words_in(letters) + [word]
}

proof fn plain_letters_are_kept(written: Str) {
  claim if is_plain(written) {
    every c in written.char_list() { is_kept(c) }
  }
}
