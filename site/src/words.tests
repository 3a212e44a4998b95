fn compared(catchword: Str, opening: Str) -> Match { compare(Key(catchword), Key(opening)) }

test "vowel marks are ignored on either side" {
  expect compared("قَالَ", "قال دمنة") == :agrees
  expect compared("ثم", "ثُمَّ إنَّ الأسدَ") == :agrees
  expect compared("كِتَابٌ", "كُتّاب") == :agrees
  expect compared("هٰذا", "هذا") == :agrees
  expect compared("ٱلْحَمْدُ", "الحمد لله") == :agrees
  expect compared("בְּרֵאשִׁית", "בראשית ברא") == :agrees
}

test "so are the Quran's rarer signs, a madda that only lengthens, and a Syriac vowel letter" {
  expect compared("قَ\u{8ca}الَ", "قال") == :agrees
  expect compared("سُو\u{653}ءَ", "سوء") == :agrees
  expect compared("ܡ\u{711}ܠܟ", "ܡܠܟ") == :agrees
}

test "so are stretched letters, punctuation, invisible marks, case and other encodings" {
  expect compared("قـــال", "«قال»: نعم") == :agrees
  expect compared("ال[ملك]", "\u{200f}الملك") == :agrees
  expect compared("\u{fefb}", "لا بد") == :agrees
  expect compared("ا\u{654}ن", "أن") == :agrees
  expect compared("Dixit", "dixit autem") == :agrees
}

// This goes by Unicode's tables, and not by the list that the proof shares with the code.
test "no mark of the Arabic, Hebrew or Syriac scripts counts, apart from hamza" {
  blocks = each((0x590, 0x8ff), (0xfb1d, 0xfdff), (0x10ec0, 0x10eff))
  for code in blocks.0..=blocks.1 {
    mark = Char.of(code) else continue
    is_in_script = unicode.script(mark) is :arabic | :hebrew | :syriac | :inherited
    is_spelling = mark is '\u{654}' | '\u{655}'
    if unicode.mark_category(mark) is none or not is_in_script or is_spelling { continue }
    expect compared("ق{mark}ال", "قال") == :agrees
  }
}

test "letters count, and so do whole words" {
  expect compared("قال", "قالت الحمامة") == :differs
  expect compared("قال", "ثم قال") == :differs
  expect compared("قال دمنة", "قال كليلة") == :differs
  expect compared("قال دمنة", "قال") == :agrees
  expect compared("الى", "إلى") == :differs
}

test "nothing is checked without words" {
  blank = each("", "  ", "—", "[…]", "؟", "\u{64e}")
  expect compared(blank, "قال") == :unchecked
  expect compared("قال", blank) == :unchecked
}

test "words look alike if only their dots, hamza or spacing differ" {
  expect look_alike(Key("الى"), Key("إلى الملك"))
  expect look_alike(Key("المدينه"), Key("المدينة"))
  expect look_alike(Key("و قال"), Key("وقال له"))
  expect not look_alike(Key("قال"), Key("كان"))
  expect not look_alike(Key(""), Key("كان"))
}

// The letters that look the same without their dots and hamza, as a table of the script has them.
const shapes_anywhere = "اأإآ جحخ دذ رز سش صض طظ عغ كک ل م هة وؤ"
const shapes_before_a_letter = "{shapes_anywhere} بتثنيىیئ فق"
const shapes_at_the_end = "{shapes_anywhere} بتث ن يىیئ ف ق"

test "two letters look alike just where they have the same shape, in any part of a word" {
  (shapes, word) = each(
    (shapes_before_a_letter, "_لم"),
    (shapes_before_a_letter, "ل_م"),
    (shapes_at_the_end, "لم_"),
    (shapes_at_the_end, "لم_ء"),
  )

  letters = shapes.replace(" ", "").char_list()
  for a in letters {
    for b in letters {
      (catchword, opening) = (word.replace("_", "{a}"), word.replace("_", "{b}") + " له")
      expect look_alike(Key(catchword), Key(opening))
        == shapes.words().list().any(shape => shape.contains("{a}") and shape.contains("{b}"))
    }
  }
}

// The proof that different words differ takes this on trust, since it can't see inside NFKC.
test "Unicode has no simpler form for a plain letter, or for any two together" {
  for first in plain_letters {
    for second in plain_letters {
      text = "{first}{second} {second}"
      expect unicode.fold_simple(unicode.nfkc(text)) == text
    }
  }
}

test "every letter and digit of these scripts differs from every other" {
  letters = plain_letters
    + "پچژگکیאבגדהוזחטיךכלםמןנסעףפץצקרשתܐܒܓܕܗܘܙܚܛܝܟܠܡܢܣܥܦܨܩܪܫܬαβγéñ0123٠١٢٣".char_list()
  keys = letters.map(letter => Key("ق{letter}ل"))
  for at, key in keys {
    expect compare(key, Key("قل")) == :differs
    expect keys[..at].all(other => compare(key, other) == :differs)
  }
}

// Some of these start with others, and one is two others run together.
table Word | bare: Str | voweled: Str {
  wa       | "و"       | "وَ"
  said     | "قال"     | "قَالَ"
  she_said | "قالت"    | "قَالَتْ"
  and_said | "وقال"    | "وَقَالَ"
}

table Gap | text: Str {
  space   | " "
  comma   | "، "
  dash    | "—"
}

fn text_for(words: [(Word, Bool, Gap)]) -> Text {
  words
    .map(((word, has_marks, gap)) => "{if has_marks { word.voweled } else { word.bare }}{gap.text}")
    .join("")
}

test "words are compared one by one, however they're voweled and spaced" (
  catchword: List<(Word, Bool, Gap)>,
  opening: List<(Word, Bool, Gap)>,
) {
  shared = min(catchword.size, opening.size)
  are_same = catchword[..shared].map(it => it.0) == opening[..shared].map(it => it.0)
  expect compared(text_for(catchword), text_for(opening))
    == if shared == 0 { Match.unchecked } else if are_same { Match.agrees } else { Match.differs }
}
