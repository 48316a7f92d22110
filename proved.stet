// A rule about two calls. Only a test calls this function, which is here for its claim.

import ./factory_marks { Chip, Store }

// Two first scans of one chip give the same table, whatever their orders. A first scan is one that
// finds nothing in the store, as if each of these had a new one.
pub fn orders_agree_on(block: Size, first: [Size], second: [Size]) -> Bool {
  claim if succeeds and chip_is_steady() and not Store.get returned some(_) { result }

  one = factory_marks.scan_in_order(first)
  other = factory_marks.scan_in_order(second)
  one.cause(block) == other.cause(block)
}

// The chip gave the same answer each time that it was asked the same thing.
spec fn chip_is_steady() -> Bool {
  is_one_chip = every Chip.identify returned a {
    every Chip.identify returned b { a == b }
  }

  is_one_chip
    and every Chip.read_spare(block_a, page_a) returned a {
      every Chip.read_spare(block_b, page_b) returned b {
        block_a != block_b or page_a != page_b or a == b
      }
    }
}
