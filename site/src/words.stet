// Compares a catchword with the words that open a page. Comparing is done on keys, so the words
// themselves are never changed.
import unicode

part proofs/words

// A comparison is unchecked if one side has no words, as when a page has no catchword.
pub type Match = agrees | differs | unchecked

// The letters of some words, with a space after each word.
pub type Key { letters: Text }
  claim @letters.is_empty() or @letters.bytes.last() == ' '

pub spec fn Key.words(self) -> [[u8]] { words_in(@letters) }

spec fn words_in(letters: [u8]) -> [[u8]] {
  parts = letters.parts(' ')
  parts[..parts.size - 1]
}

const tatweel = '\u{640}'
const madda = '\u{653}'
const alef_with_wasla = '\u{671}'

// These are the signs that a scribe may write or leave out without changing the word.
pub fn is_vowel_mark(c: Char) -> Bool {
  match c {
    // Tanwin, the short vowels, shadda, sukun, their rarer forms and the dagger alef. The gap is
    // for madda and hamza, which belong to a word's spelling.
    '\u{64b}'..='\u{652}' | '\u{656}'..='\u{65f}' | '\u{670}' => true
    // The same marks, as older fonts and PDF files encode them.
    '\u{fc5e}'..='\u{fc63}' | '\u{fcf2}'..='\u{fcf4}' | '\u{fe70}'..='\u{fe7f}' => true
    // Signs for reciting the Quran.
    '\u{610}'..='\u{61a}' | '\u{6d6}'..='\u{6ed}' | '\u{897}'..='\u{89f}' => true
    '\u{8ca}'..='\u{8ff}' | '\u{10efa}'..='\u{10eff}' => true
    // Hebrew points and accents, and Syriac vowels.
    '\u{591}'..='\u{5bd}' | '\u{5bf}' | '\u{5c1}' | '\u{5c2}' | '\u{5c4}' | '\u{5c5}' => true
    '\u{5c7}' | '\u{fb1e}' | '\u{711}' | '\u{730}'..='\u{74a}' => true
    else => false
  }
}

pub fn Key.new(written: Str) -> Key {
  claim if is_plain(written) { result.words() == written.word_list() }

  proof plain_letters_are_kept(written)
  proof utf8_back(text_of(written.char_list()), written)
  key_of_letters(written.char_list().filter(c => not is_vowel_mark(c)))
}

// Words that have nothing to ignore: just spaces, and letters that Unicode has no simpler form for.
pub spec fn is_plain(written: Str) -> Bool {
  unicode.fold_simple(unicode.nfkc(written)) == written
    and every c in written.char_list() { c == ' ' or plain_letters.has(c) }
}

pub const plain_letters =
  "ءآأؤإئابةتثجحخدذرزسشصضطظعغفقكلمنهوىيabcdefghijklmnopqrstuvwxyz".char_list()

fn key_of_letters(chars: [Char]) -> Key {
  key_of_spaced(spaced(unicode.fold_simple(unicode.nfkc(text_of(chars)))))
}

fn text_of(chars: [Char]) -> Text {
  claim result.char_list() == chars

  var text = ""
  for c in chars { text.push_char(c) }

  text
}

// Leaves out the ornaments, and puts a space for whatever else isn't part of a word.
fn spaced(normal: Str) -> Text {
  claim if normal.char_list().all(c => is_kept(c)) { result == normal }

  var text = ""
  for c in normal.chars {
    invariant if normal.char_list().all(it => is_kept(it)) {
      text.char_list() + _rest.char_list() == normal.char_list()
    }

    if not is_ornament(c) { text.push_char(as_compared(c)) }
  }

  proof utf8_back(text, normal)
  text
}

fn as_compared(c: Char) -> Char {
  if c == alef_with_wasla { 'ا' } else if is_in_word(c) { c } else { ' ' }
}

spec fn is_kept(c: Char) -> Bool { not is_ornament(c) and as_compared(c) == c }

fn key_of_spaced(text: Str) -> Key {
  claim result.words() == text.word_list()

  var letters = ""
  for word in text.words() {
    proof word_is_added(letters, word)
    letters.add("{word} ")
  }

  Key { letters }
}

// These can stand inside a word without being part of it. Brackets enclose letters that a typist
// has restored. A madda on an alef has become آ by now, and any other only lengthens a vowel.
fn is_ornament(c: Char) -> Bool {
  c == tatweel
    or c == madda
    or c is '[' | ']'
    or is_vowel_mark(c)
    or unicode.is_default_ignorable(c)
}

fn is_in_word(c: Char) -> Bool {
  unicode.is_letter(c) or unicode.is_digit(c) or unicode.mark_category(c) is not none
}

pub fn Key.is_blank(self) -> Bool { @letters.is_empty() }

pub fn Key.first_word(self) -> Str { @letters.cut(' ').0 }

pub fn Key.has_several_words(self) -> Bool { @letters.size > @first_word().size + 1 }

// Whether the words start in Hebrew, Arabic, Syriac or another script that's read from the right.
pub fn Key.is_right_to_left(self) -> Bool {
  @letters.char_list().first() is some('\u{590}'..='\u{8ff}')
}

// A catchword may be several words, and a typist may give any number of opening words, so the two
// are compared as far as the shorter one goes.
pub fn compare(a: Key, b: Key) -> Match {
  claim (result == :unchecked) == (a.words().is_empty() or b.words().is_empty())
  claim (result == :differs) == have_different_words(a, b)

  proof letters_follow_words(a, b)
  proof letters_follow_words(b, a)
  compare_letters(a.letters, b.letters)
}

// Whether the first words aren't the same, or the second words aren't, and so on.
pub spec fn have_different_words(a: Key, b: Key) -> Bool {
  any at in 0..min(a.words().size, b.words().size) { a.words()[at] != b.words()[at] }
}

fn compare_letters(a: Str, b: Str) -> Match {
  if a.is_empty() or b.is_empty() { return :unchecked }
  if a.starts_with(b) or b.starts_with(a) { return :agrees }
  :differs
}

// Whether two keys differ only in ways that scribes and typists are loose about: dots, hamza, and
// the space after "and".
pub fn look_alike(a: Key, b: Key) -> Bool { compare_letters(a.skeleton(), b.skeleton()) == :agrees }

fn Key.skeleton(self) -> Text {
  var letters = ""
  for word in @letters.words() {
    written = word.char_list().filter(c => c != 'ء')
    for at, c in written {
      letters.push_char(if at == written.size - 1 { undotted_at_end(c) } else { undotted(c) })
    }

    if word != "و" { letters.push(' ') }
  }

  letters
}

// At the end of a word these have bowls of their own, so ابن can't be mistaken for أبي.
fn undotted_at_end(letter: Char) -> Char {
  match letter {
    'ن' | 'ق' => letter
    'ي' | 'ى' | 'ئ' | 'ی' => 'ى'
    else => undotted(letter)
  }
}

fn undotted(letter: Char) -> Char {
  match letter {
    'أ' | 'إ' | 'آ' => 'ا'
    'ت' | 'ث' | 'ن' | 'ي' | 'ى' | 'ئ' | 'ی' => 'ب'
    'ج' | 'خ' => 'ح'
    'ذ' => 'د'
    'ز' => 'ر'
    'ش' => 'س'
    'ض' => 'ص'
    'ظ' => 'ط'
    'غ' => 'ع'
    'ق' => 'ف'
    'ک' => 'ك'
    'ة' => 'ه'
    'ؤ' => 'و'
    else => letter
  }
}

// Adding a vowel mark anywhere in some words, or taking one out, leaves their key as it was.
pub proof fn vowel_marks_never_matter(marked: Str, bare: Str, at: Size, mark: Char) {
  require '\u{64b}' <= mark <= '\u{652}' or mark == '\u{670}' or is_vowel_mark(mark)
  require at <= bare.char_list().size
  require marked.char_list() == bare.char_list()[..at] + [mark] + bare.char_list()[at..]
  claim Key(marked) == Key(bare)
}

// A word that's written the same way in both places is never reported as a break.
pub proof fn the_same_words_never_differ(key: Key) {
  claim compare(key, key) == if key.is_blank() { Match.unchecked } else { Match.agrees }
}

// A catchword fails if any of its words isn't the one in the same place in the opening.
pub proof fn different_words_differ(catchword: Str, opening: Str, at: Size) {
  require is_plain(catchword) and is_plain(opening)
  require at < catchword.word_list().size and at < opening.word_list().size
  require catchword.word_list()[at] != opening.word_list()[at]
  claim compare(Key(catchword), Key(opening)) == :differs
}
