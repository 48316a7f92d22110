// A read of a marker fails, and the next one may work.

import factory_marks { Chip, FakeChip, Geometry }
import ./either_record { either_record }
import ./glitches { Glitchy }
import ./on_chip_helpers { geometry }

with factory_marks

test "one scan or start is enough, though the first read of every marker fails"
    with Chip = FakeChip.new("a", [], Geometry { ..geometry, blocks: 4096 }) {
  record = either_record()
  var driver = Glitchy {}
  for block in 0..4096 { driver.spare_reads[block] = [:fault] }
  with Chip = edit driver { expect record.table_after_restart() == [] }
}
