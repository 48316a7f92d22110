import factory_marks { BadBlock, ChipFault, Refusal, StoreFault, WentBad }

fn message(refusal: Refusal) -> Text { "{refusal}" }

test message {
  :wrong_chip           => "the scan record is for another chip"
  :bad_block(BadBlock { block: 3, cause: :factory_mark }) => "block 3 is bad: factory_mark"
  :bad_block(BadBlock { block: 3, cause: :retired(:worn_out) }) => "block 3 is bad: retired(worn_out)"
  :no_such_block(16)    => "the chip has no block 16"
  :no_such_page(4)      => "a block has no page 4"
  :data_too_long        => "the data doesn't fit in a page"
  :spare_too_long       => "the spare bytes don't fit in a page's spare area"
  :overwrites_marker    => "the marker byte of a block's first page has to stay all ones"
  :left_out_of_order(2) => "the scan's order leaves out block 2"
  :reserved(12)         => "block 12 is reserved for the bad-block table"
  :too_few_blocks       => "the chip has fewer than the four blocks that its table needs"
  :no_table             => "the chip has no bad-block table"
  :same_block(4)        => "block 4 can't be carried over to itself"
  :too_many_pages(5)    => "a block has fewer than 5 pages"
}

test "a failure says what failed, and why" {
  expect "{WentBad { block: 9, reason: :erase_failed }}" == "block 9 went bad: erase_failed"
  expect "{ChipFault { reason: "no answer" }}" == "the chip's driver failed: no answer"
  expect "{StoreFault { reason: "full" }}" == "the bad-block store failed: full"
}
