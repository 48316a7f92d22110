// A scan reads a mark, and the store can't save it.

import factory_marks { Chip, FakeChip, Store, UnlistedBlock, scan }

with factory_marks
with Chip = FakeChip.new("a", [3])

test "a mark that the store failed to save can be listed after it has faded" {
  Store.is_writable = false
  var named: UnlistedBlock? = none
  {
    _ = scan()
  } catch failure {
    if failure is UnlistedBlock(unlisted) { named = unlisted }
  }

  Chip.set_marker(3, 0xff)
  Store.is_writable = true
  if named is some(unlisted) { unlisted.list() }

  var record = scan()
  record.erase(3) catch _ {}
  expect Chip.erased == []
}
