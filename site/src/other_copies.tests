// Which leaves "Keep this copy instead" replaces.
import test_tabs { css }
import ./cataloger { cases, download, open_list, order }

const said_thrice = """
  001|a|بسم الله||3
  002|b||قال
  003|a|قال
  004|b||ثم
  005|a|ثم دخل
  006|b||فلما
  007|a|فلما رأى
  008|b||قال
  009|a|قال الملك
  010|b||ثم
  011|a|قال الملك
  012|b||ثم
  013|a|ثم خرج
  014|b
  """

test "it replaces the nearest leaf that's typed like it, and the case says so" with test_tabs {
  tab = open_list(said_thrice)
  expect cases(tab) == ["Repeated leaf: set 011–012 aside"]
  [reasoning] = tab.texts(css(".reasoning")) else panic("one case is shown")
  tab.click("Keep this copy instead")
  expect order(tab) == "001 002 003 004 005 006 007 008 011 012 013 014"
  expect download(tab).filter(line => line.starts_with("set aside")).map(line => Text(line[10..13]))
    == ["009", "010"]
  expect reasoning.ends_with("Keeping this copy instead would set 009–010 aside.")
}
