import ./branch { max_pieces }
import ./helpers { chain_of_towers }
import ./lever { middle }

test "the deepest possible mobile is saved and read back" {
  var tree = chain_of_towers(:bare)
  for id in Tower.all.size..max_pieces { tree = :arm(id, middle, tree, :bare) }
  expect json.decode<Voyage>(to_text(Voyage { tree })).mobile().root == tree
}

test "a tree that lacks a tower, or has a piece twice, gives way to a new castle" {
  twice = Branch.arm(0, middle, Castle.cascade.mobile().root, :bare)
  tree = each(twice, Branch.tower(0, :keep, :bare))
  expect Voyage { tree }.mobile() == Castle.chandelier.mobile()
}

test "any voyage is read back as it was saved" (voyage: Voyage) {
  expect json.try_decode<Voyage>(to_text(voyage)) == voyage
}

test "a new castle is one that would be taken back" {
  mobile = each(Castle.all).mobile()
  expect is_whole(mobile) and Voyage { tree: mobile.root }.mobile() == mobile
}

test "text that isn't a voyage at all gives a new castle and an empty logbook" {
  text = each("", "[]", "null", `{"tree":`, `{"visited":7}`)
  expect from_text(text) is none and rescued_from(text) == Voyage {}
}
