fn compared(catchword: Str, opening: Str) -> Match { compare(Key(catchword), Key(opening)) }

test "vowel marks are ignored on either side" {
  expect compared("قَالَ", "قال دمنة") == :agrees
  expect compared("ثم", "ثُمَّ إنَّ الأسدَ") == :agrees
  expect compared("كِتَابٌ", "كُتّاب") == :agrees
  expect compared("هٰذا", "هذا") == :agrees
  expect compared("ٱلْحَمْدُ", "الحمد لله") == :agrees
  expect compared("בְּרֵאשִׁית", "בראשית ברא") == :agrees
}

test "so are stretched letters, punctuation, invisible marks, case and other encodings" {
  expect compared("قـــال", "«قال»: نعم") == :agrees
  expect compared("ال[ملك]", "\u{200f}الملك") == :agrees
  expect compared("\u{fefb}", "لا بد") == :agrees
  expect compared("ا\u{654}ن", "أن") == :agrees
  expect compared("Dixit", "dixit autem") == :agrees
}

test "letters count, and so do whole words" {
  expect compared("قال", "قالت الحمامة") == :differs
  expect compared("قال", "ثم قال") == :differs
  expect compared("قال دمنة", "قال كليلة") == :differs
  expect compared("قال دمنة", "قال") == :agrees
  expect compared("الى", "إلى") == :differs
}

test "nothing is checked without words" {
  blank = each("", "  ", "—", "[…]", "؟", "\u{64e}")
  expect compared(blank, "قال") == :unchecked
  expect compared("قال", blank) == :unchecked
}

test "words look alike if only their dots, hamza or spacing differ" {
  expect look_alike(Key("الى"), Key("إلى الملك"))
  expect look_alike(Key("المدينه"), Key("المدينة"))
  expect look_alike(Key("و قال"), Key("وقال له"))
  expect not look_alike(Key("قال"), Key("كان"))
  expect not look_alike(Key(""), Key("كان"))
}
