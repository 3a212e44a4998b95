test "cells may be separated by tabs, bars, commas or semicolons" {
  separator = each("\t", " | ", ",", "; ")
  list = read_list(["001", "a", "قَالَ دمنة", "ثُمَّ", "5"].join(separator))
  expect list.bad_lines == []
  expect list.scans.all
    == [Scan { name: "001", side: :recto, opening: "قَالَ دمنة", catchword: "ثُمَّ", sheets: 5 }]
}

test "a heading, blank lines and empty cells at the end are passed over" {
  list = read_list("\u{feff}Scan,Side,Opening\r\n\r\n1,R,one\r,,,\n2,ظ,,,,,\n3,و,,x,٤")
  expect list.bad_lines == []
  expect list.scans.all.map(scan => scan.side) == [Side.recto, :verso, :recto]
  expect list.scans.all.map(scan => scan.sheets) == [none, none, some(4)]
}

test "a heading may come again, and may be in Arabic" {
  list = read_list("اللقطة,الوجه\n1,و\nاللقطة,الوجه\n2,ظ")
  expect list.bad_lines == [] and list.scans.all.size == 2
}

test "punctuation stays in its cell" {
  list = read_list("1 | a | yes, no; \"maybe\" | x\n2, b, \"one, two\", three")
  expect list.scans.all.map(scan => scan.opening) == ["yes, no; \"maybe\"", "one, two"]
}

test "each bad line is reported with its number, even the first" {
  list = read_list("1,y\n2,a\n\n2,b\n,a,word\n5\n6,a,\"open\n7,a,,,13\n8,a,,,1,2,more\n9,b")
  expect list.scans.all.map(scan => scan.name) == ["2", "9"]
  expect list.bad_lines.map(line => (line.number, line.mistake)) == [
    (1, Mistake.unknown_side("y")),
    (4, :name_taken("2")),
    (5, :no_name),
    (6, :too_few_cells),
    (7, :stray_quote),
    (8, :unknown_sheets("13")),
    (9, :too_many_cells),
  ]
}

test "no line is dropped without a word" (endings: List<Text>) {
  var text = ""
  for index, ending in endings {
    text.add("{index}|a|{ending.replace("\n", "").replace("\r", "")}\n")
  }

  list = read_list(text)
  expect list.scans.all.size + list.bad_lines.size == endings.size
}

test "a scan whose side is typed as الوجه, which also heads that column, isn't dropped" {
  list = read_list("001|الوجه|بسم الله|قال\n002|ب|قال|ثم\nغلاف|الوجه|ثم|")
  expect list.scans.all.map(scan => scan.name) == ["002"]
  expect list.bad_lines.map(line => line.number) == [1, 3]
}

table SideCell | typed: Str {
  letter       | "a"
  arabic       | "وجه"
  heading      | " Side"
  the_front    | "الوجه"
  the_back     | "الظهر"
}

test "whatever is typed for the sides, every line but the heading is a scan or is reported" (
  heading: SideCell?,
  lines: List<(SideCell, Bool)>,
) {
  var text = if heading is some(:heading | :the_front) {
    "Scan|{heading?.typed else ""}\n"
  } else {
    ""
  }

  for at, (side, is_numbered) in lines {
    name = if is_numbered or text.is_empty() { "{at}" } else { "cover{"x".repeat(at)}" }
    text.add("{name}|{side.typed}|word\n")
  }

  list = read_list(text)
  expect list.scans.all.size + list.bad_lines.size == lines.size
}

test "a folio is a number in any script's digits, and is kept as it was typed" {
  list = read_list("1|a|||| 1 \n2|b||||\n3|a|||2|٢٣\n4|b||||۰۷\n5|a||||9999")
  expect list.bad_lines == []
  expect list.scans.all.map(scan => scan.folio?.number else 0) == [1, 0, 23, 7, 9999]
  expect list.scans.all.map(scan => scan.folio_cell()) == ["1", "", "٢٣", "۰۷", "9999"]
}

test "any other folio is reported" {
  typed = each("0", "10000", "3b", "-1", "+1", "1.0", "1 2", "iv", "²", "9".repeat(30))
  list = read_list("1|a||||{typed}")
  expect list.scans.all == []
  expect list.bad_lines == [BadLine { number: 1, mistake: :unknown_folio(typed) }]
}

test "a cover or a chart has the side x, and a description or none" {
  (line, opening) = each(("001|X", ""), ("001|x|Spine", "Spine"), ("001|x|Spine| | |", "Spine"))
  list = read_list(line)
  expect list.bad_lines == []
  expect list.scans.all == [Scan { name: "001", side: :neither, opening, catchword: "" }]
}

test "it's reported if it has a catchword, sheets or a folio" {
  list = read_list(each("001|x|Spine|w1a", "001|x|Spine||2", "001|x|Spine|||1", "001|X||-"))
  expect list.scans.all == []
  expect list.bad_lines == [BadLine { number: 1, mistake: :not_a_page }]
}
