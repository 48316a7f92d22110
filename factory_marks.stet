// Records a raw flash chip's factory bad-block marks before the first erase destroys them.

pub module

import ./bad_blocks

pub type Reason = bad_blocks.Reason
pub type Cause = bad_blocks.Cause
pub type BadBlock = bad_blocks.BadBlock
