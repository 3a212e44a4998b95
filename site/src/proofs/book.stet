part of book

proof fn bearing_is_a_count(leaves: [Leaf], name: Text) {
  claim bearing(leaves, name) == names_in(leaves).count_of(name)
  claim bearing(leaves, name) == scans_of(leaves).count(scan => scan.name == name)

  if leaves.size > 0 { bearing_is_a_count(leaves[..leaves.size - 1], name) }
}

proof fn named_once(list: ScanList, count: Size, name: Text) {
  require count <= list.all.size
  claim list.all[..count].count(scan => scan.name == name) <= 1

  if count > 0 { named_once(list, count - 1, name) }
}

proof fn two_bear_the_name(leaves: [Leaf], earlier: Int, later: Int) {
  require 0 <= earlier < later < leaves.size

  spec name = leaves[later].first.scan.name
  claim if leaves[earlier].name() == name { bearing(leaves, name) >= 2 }
}
