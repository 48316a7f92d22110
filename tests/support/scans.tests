// For the tests of a scan in either order.

import factory_marks { ScanRecord, UnlistedBlock }

// Scans the chip, or if `is_backward`, scans a chip of 16 blocks from the last one down.
pub fn scan_16(is_backward: Bool) -> ScanRecord {
  if not is_backward { return factory_marks.scan() }
  factory_marks.scan_in_order(List.filled_by(16, at => 15 - at))
}

// Makes such a scan, which has to fail naming a block, and returns that failure.
pub fn failed_scan(is_backward: Bool = false) -> UnlistedBlock {
  _ = scan_16(is_backward) catch UnlistedBlock(unlisted) { return unlisted }
  panic("the scan should have failed")
}
