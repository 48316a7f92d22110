test "a new table is empty" { expect Table.new("a", each(0, 1, 8)).entries() == [] }

test "entries are listed lowest first, with their causes" {
  var bad = Table.new("a", 8)
  bad.add(7, :factory_mark)
  bad.add(0, :retired(:worn_out))
  expect bad.entries() == [
    BadBlock { block: 0, cause: :retired(:worn_out) },
    BadBlock { block: 7, cause: :factory_mark },
  ]
  expect bad.cause(each(1, 6, 8)) is none
}

test "a block keeps its first cause" (first: Cause, second: Cause) {
  var bad = Table.new("a", 2)
  bad.add(1, first)
  bad.add(1, second)
  expect bad.entries() == [BadBlock { block: 1, cause: first }]
}

test "only an unlisted block is good" {
  var bad = Table.new("a", 3)
  bad.add(1, :factory_mark)
  block = each(0, 2)
  expect bad.good_block(block).block == block
  expect bad.good_block(1) fails BadBlock { block: 1, cause: :factory_mark }
}
