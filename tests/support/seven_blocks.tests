// A chip for generated lives with the table on the chip. It's small, so that their steps meet.

import factory_marks { Geometry }
import ./on_chip { geometry }

// Blocks 0 to 2 are the firmware's, and a copy takes from one page to all four.
pub const seven_blocks = Geometry { ..geometry, blocks: 7, data_size: 16 }

pub type Block = Int where 0 <= it < 7
pub type Own = Int where 0 <= it < 3
pub type Reserved = Int where 3 <= it < 7

// How many writes come before a power cut.
pub type Writes = Int where 0 <= it < 10
