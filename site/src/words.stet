// Compares a catchword with the words that open a page. Comparing is done on keys, so the words
// themselves are never changed.
import unicode

// A comparison is unchecked if one side has no words, as when a page has no catchword.
pub type Match = agrees | differs | unchecked

// The letters of some words, with a space after each word.
pub type Key { letters: Text }

const tatweel = '\u{640}'
const alef_with_wasla = '\u{671}'

// These are the signs that a scribe may write or leave out without changing the word.
pub fn is_vowel_mark(c: Char) -> Bool {
  match c {
    // Tanwin, the short vowels, shadda, sukun, their rarer forms and the dagger alef. The gap is
    // for madda and hamza, which belong to a word's spelling.
    '\u{64b}'..='\u{652}' | '\u{656}'..='\u{65f}' | '\u{670}' => true
    // The same marks, as older fonts and PDF files encode them.
    '\u{fc5e}'..='\u{fc63}' | '\u{fcf2}'..='\u{fcf4}' | '\u{fe70}'..='\u{fe7f}' => true
    // Signs for reciting the Quran.
    '\u{610}'..='\u{61a}' | '\u{6d6}'..='\u{6ed}' | '\u{8d3}'..='\u{8ff}' => true
    // Hebrew points and accents, and Syriac vowels.
    '\u{591}'..='\u{5bd}' | '\u{5bf}' | '\u{5c1}' | '\u{5c2}' | '\u{5c7}' => true
    '\u{730}'..='\u{74a}' => true
    else => false
  }
}

pub fn Key.new(written: Str) -> Key {
  key_of_letters(written.char_list().filter(c => not is_vowel_mark(c)))
}

fn key_of_letters(chars: [Char]) -> Key {
  var bare = "", spaced = "", letters = ""
  for c in chars { bare.push_char(c) }
  for c in unicode.fold_simple(unicode.nfkc(bare)).chars {
    if is_ornament(c) { continue }
    spaced.push_char(if c == alef_with_wasla { 'ا' } else if is_in_word(c) { c } else { ' ' })
  }

  for word in spaced.words() { letters.add("{word} ") }

  Key { letters }
}

// These can stand inside a word without being part of it. Brackets enclose letters that a typist
// has restored.
fn is_ornament(c: Char) -> Bool {
  c == tatweel or c is '[' | ']' or is_vowel_mark(c) or unicode.is_default_ignorable(c)
}

fn is_in_word(c: Char) -> Bool {
  unicode.is_letter(c) or unicode.is_digit(c) or unicode.mark_category(c) is not none
}

pub fn Key.is_blank(self) -> Bool { @letters.is_empty() }

pub fn Key.first_word(self) -> Str { @letters.cut(' ').0 }

// Whether the words start in Hebrew, Arabic, Syriac or another script that's read from the right.
pub fn Key.is_right_to_left(self) -> Bool {
  @letters.char_list().first() is some('\u{590}'..='\u{8ff}')
}

// A catchword may be several words, and a typist may give any number of opening words, so the two
// are compared as far as the shorter one goes.
pub fn compare(a: Key, b: Key) -> Match {
  if a.is_blank() or b.is_blank() { return :unchecked }
  if a.letters.starts_with(b.letters) or b.letters.starts_with(a.letters) { return :agrees }
  :differs
}

// Whether two keys differ only in ways that scribes and typists are loose about: dots, hamza, and
// the space after "and".
pub fn look_alike(a: Key, b: Key) -> Bool { compare(a.skeleton(), b.skeleton()) == :agrees }

fn Key.skeleton(self) -> Key {
  var letters = ""
  for word in @letters.words() {
    for c in word.chars {
      if c != 'ء' { letters.push_char(undotted(c)) }
    }

    if word != "و" { letters.push(' ') }
  }

  Key { letters }
}

fn undotted(letter: Char) -> Char {
  match letter {
    'أ' | 'إ' | 'آ' => 'ا'
    'ت' | 'ث' | 'ن' | 'ي' | 'ى' | 'ئ' | 'ی' => 'ب'
    'ج' | 'خ' => 'ح'
    'ذ' => 'د'
    'ز' => 'ر'
    'ش' => 'س'
    'ض' => 'ص'
    'ظ' => 'ط'
    'غ' => 'ع'
    'ق' => 'ف'
    'ک' => 'ك'
    'ة' => 'ه'
    'ؤ' => 'و'
    else => letter
  }
}

// Adding a vowel mark anywhere in some words, or taking one out, leaves their key as it was.
pub proof fn vowel_marks_never_matter(marked: Str, bare: Str, at: Size, mark: Char) {
  require '\u{64b}' <= mark <= '\u{652}' or mark == '\u{670}' or is_vowel_mark(mark)
  require at <= bare.char_list().size
  require marked.char_list() == bare.char_list()[..at] + [mark] + bare.char_list()[at..]
  claim Key(marked) == Key(bare)
}

// A word that's written the same way in both places is never reported as a break.
pub proof fn the_same_words_never_differ(key: Key) {
  claim compare(key, key) == if key.is_blank() { Match.unchecked } else { Match.agrees }
}
