// The entries that tests expect in a table.

import factory_marks { BadBlock, Reason }

pub fn factory_marked(block: Size) -> BadBlock { BadBlock { block, cause: :factory_mark } }

// The table of a chip that has just these factory marks.
pub fn factory_bad(blocks: [Size]) -> List<BadBlock> { blocks.map(block => factory_marked(block)) }

pub fn retired(block: Size, reason: Reason) -> BadBlock {
  BadBlock { block, cause: :retired(reason) }
}

// Block 6 is the one that most tests retire.
pub const worn_6 = retired(6, :worn_out)
