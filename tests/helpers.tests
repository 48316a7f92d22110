import factory_marks { BadBlock }

// The table of a chip that has just these factory marks.
pub fn factory_bad(blocks: [Size]) -> List<BadBlock> {
  blocks.map(block => BadBlock { block, cause: :factory_mark })
}
