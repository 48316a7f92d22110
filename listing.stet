// Lists the block that a failed scan or start named, which needs no record.

part of factory_marks

// Saves the block in its chip's table, so that the next scan gets past it. One that's already saved
// keeps its first cause. If this fails, it can be repeated.
pub fn UnlistedBlock.list(self) fails Refusal | ChipFault | StoreFault uses Chip.identify, Store {
  spec chip = @chip

  claim before Store.put(serial, block, cause) {
    last Chip.identify returned chip
      and serial == chip.serial
      and block == @block
      and is_new_entry(serial, block)
      and cause
        == if @problem is :mark_not_saved(_) { :factory_mark } else { :retired(:read_failed) }
  }

  claim if succeeds {
    last Chip.identify returned chip
      and (Store.get(chip.serial, @block) returned some(_)
        or Store.put(chip.serial, @block) returned _)
  }

  claim (fails Refusal(_)) == another_chip_answered(chip)
  claim if fails Refusal(refusal) { refusal == :wrong_chip and Store.get never called }
  claim (fails ChipFault(_)) == (Chip.identify failed _)
  claim (fails StoreFault(_)) == (Store.get failed _ or Store.put failed _)
  claim never uses Chip except [Chip.identify]

  if Chip.identify() != @chip { fail Refusal.wrong_chip }
  if Store.get(@chip.serial, @block) is not none { return }

  match @problem {
    :unreadable(_) | :may_hide_table(_) => Store.put(@chip.serial, @block, :retired(:read_failed))
    :mark_not_saved(_) => Store.put(@chip.serial, @block, :factory_mark)
  }
}

// Lists the block that a failed start named. It's held in memory until the next start saves it, and
// a block that's already listed keeps its first cause.
pub fn UnlistedBlock.list_in_memory(self) fails Refusal | ChipFault | StoreFault
    uses Chip.identify, Memory {
  claim never uses Chip except [Chip.identify]

  with Store = store_for_start(@chip) { @list() }
}
