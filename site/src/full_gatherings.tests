// Leaves that look alike in a gathering that has just its number of leaves.
import test_tabs
import ./cataloger { agree, cases, open_list, order }
import ./notation { scanned }

const said_twice = """
  001|a|in||2
  002|b||said
  003|a|said
  004|b||said
  005|a|said
  006|b||then
  007|a|then
  008|b
  """

test "neighbors that open with one common word aren't a repeat" with test_tabs {
  expect open_list(said_twice).is_visible("No breaks were found")
}

test "they still are if the sheets aren't typed, or if two words are the same" with test_tabs {
  list = each(said_twice.replace("||2", ""), said_twice.replace("a|said", "a|said he"))
  expect cases(open_list(list)).first() == "Repeated leaf: set 003–004 aside"
}

test "one word is enough where the gathering has a leaf too many" with test_tabs {
  tab = open_list(scanned("1*2 2a 1b 2 3 4.", :bare_backs))
  expect cases(tab) == ["Repeated leaf: set 003–004 aside"]
  agree(tab)
  expect cases(tab) == [] and order(tab) == "001 002 005 006 007 008 009 010"
}
