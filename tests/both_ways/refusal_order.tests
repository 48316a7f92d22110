// Which refusal a call gets when several apply.

import factory_marks { Chip, start }
import ../support/either_record { either_record }
import ../support/entries { worn_6 }
import ../support/on_chip { new_chip }
import ../support/writes { writes }

with factory_marks
with Chip = new_chip()

test "a carry-over is refused for the same block, then for its pages, then for its destination" {
  var record = either_record()
  record.retire(6, :worn_out)
  before = writes()
  expect record.carry_over(6, 6, 5) fails :same_block(6)
  expect record.carry_over(4, 6, 5) fails :too_many_pages(5)
  if record is :with_store(_) { expect record.carry_over(4, 16, 5) fails :too_many_pages(5) }
  expect writes() == before
}

test "with the table on the chip, a block that's missing or reserved comes before the pages" {
  var record = start(set_up: true)
  record.retire(6, :worn_out)
  before = writes()
  expect record.carry_over(4, 16, 5) fails :no_such_block(16)
  expect record.carry_over(13, 12, 5) fails :reserved(13)
  expect writes() == before
}

test "a program is refused for its block, then for its page, then for its data" {
  var record = either_record()
  record.retire(6, :worn_out)
  before = writes()
  too_long = List.filled(65, u8(0))
  expect record.program(6, 4, too_long) fails :bad_block(worn_6)
  expect record.program(4, 4, too_long) fails :no_such_page(4)
  expect writes() == before
}
