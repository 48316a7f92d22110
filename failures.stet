// How the package's calls fail, and what each failure says.

part of factory_marks

// The driver couldn't carry out a command. That says nothing about the block, so it retires none.
pub data ChipFault { reason: Text }

pub data StoreFault { reason: Text }

// The package turned the call down, and the block that it named is as it was.
pub type Refusal =
  | wrong_chip
  | bad_block(BadBlock)
  | no_such_block(Size)
  | no_such_page(Size)
  | data_too_long
  | spare_too_long
  | overwrites_marker
  | left_out_of_order(Size)
  | reserved(Size)
  | too_few_blocks
  | no_table
  | same_block(Size)
  | too_many_pages(Size)

// The chip couldn't erase or program this block, which is now in the table.
pub data WentBad { block: Size, reason: Reason }

// Why a scan or a start couldn't get past a block, with the reason that it was given.
pub type Problem =
  | unreadable(ChipFault)
  | mark_not_saved(StoreFault)
  | may_hide_table(ChipFault)  // To list this table block is to accept a table that may be old.

// A scan or a start stopped at this block, which `list` or `list_in_memory` can add to the chip's
// table. Nothing else makes one, so there's no listing any other block without a record.
pub type UnlistedBlock {
  pub readonly chip: ChipInfo,
  pub readonly block: Size,
  pub readonly problem: Problem,
}
  claim @block < @chip.geometry.blocks

Refusal is Shown {
  fn text(self) -> Text {
    match self {
      :wrong_chip => "the scan record is for another chip"
      :bad_block(entry) => "block {entry.block} is bad: {entry.cause}"
      :no_such_block(block) => "the chip has no block {block}"
      :no_such_page(page) => "a block has no page {page}"
      :data_too_long => "the data doesn't fit in a page"
      :spare_too_long => "the spare bytes don't fit in a page's spare area"
      :overwrites_marker => "the marker byte of a block's first page has to stay all ones"
      :left_out_of_order(block) => "the scan's order leaves out block {block}"
      :reserved(block) => "block {block} is reserved for the bad-block table"
      :too_few_blocks => "the chip has fewer than the four blocks that its table needs"
      :no_table => "the chip has no bad-block table"
      :same_block(block) => "block {block} can't be carried over to itself"
      :too_many_pages(pages) => "a block has fewer than {pages} pages"
    }
  }
}

WentBad is Shown {
  fn text(self) -> Text { "block {@block} went bad: {@reason}" }
}

UnlistedBlock is Shown {
  fn text(self) -> Text {
    match @problem {
      :unreadable(fault) => "block {@block} of chip {@chip.serial} couldn't be read: {fault.reason}"
      :mark_not_saved(fault) => {
        "block {@block} of chip {@chip.serial} has a mark that couldn't be saved: {fault.reason}"
      }
      :may_hide_table(fault) => {
        "block {@block} of chip {@chip.serial} couldn't be read, and may have a newer table: "
          + fault.reason
      }
    }
  }
}

ChipFault is Shown {
  fn text(self) -> Text { "the chip's driver failed: {@reason}" }
}

StoreFault is Shown {
  fn text(self) -> Text { "the bad-block store failed: {@reason}" }
}
