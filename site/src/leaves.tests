test "a leaf's first and last pages follow its turning" (
  first: Scan,
  second: Scan?,
  is_turned: Bool,
) {
  leaf = Leaf { first: Page(first), second: second.map(scan => Page(scan)), is_turned }
  expect leaf.pages().first() == leaf.first_page()
  expect leaf.pages().last() == leaf.last_page()
  expect leaf.turned().pages() == leaf.pages().reversed()
}
