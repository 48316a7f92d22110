import ./factory_marks { Cause, FakeChip, Geometry, small_geometry }

type EmptyStore {}

EmptyStore is Store {
  fn get(self, _serial: Str, _block: Size) -> Cause? { none }
  fn put(self, _serial: Str, _block: Size, _cause: Cause) {}
}

test "a real run with marks meets the claim's conditions"
    with Chip = FakeChip.new("a", [1], Geometry { ..small_geometry, blocks: 3 }),
      Store = EmptyStore {} {
  expect orders_agree_on(each(0..3), [0, 1, 2], [2, 1, 0])
}
