#!/bin/sh
# A function that's added to the package mustn't be able to go around the calls that are proved.
set -e

copy=$(mktemp -d)
trap 'rm -r "$copy"' EXIT

# Adds the given code to a copy of the package, and prints what the compiler said.
check_with() {
  cp -R ./*.stet specs "$copy"
  printf '\n%s\n' "$1" >> "$copy/factory_marks.stet"
  (cd "$copy" && stet check 2>&1)
}

# The error has to be the expected one, so that a slip in this script doesn't pass for a refusal.
refused() {
  if output=$(check_with "$2"); then
    echo "this was accepted: $2"
    exit 1
  fi

  case $output in
    *"$1"*) ;;
    *) echo "expected $1 for: $2"; echo "$output"; exit 1 ;;
  esac
}

check_with 'pub fn ScanRecord.erase_first(edit self) uses Chip, Store { @erase(0) catch _ {} }'

refused 'never uses Chip.erase' 'pub fn wipe(target: GoodBlock) fails ChipFault uses Chip {
  _ = Chip.erase(target)
}'

refused 'never uses Chip.erase' 'pub fn ChipRecord.wipe_table(edit self) fails ChipFault uses Chip {
  _ = @scanned.erase_table_block(12)
}'

refused 'never uses Chip.program' 'pub fn mark(target: GoodBlock) fails ChipFault uses Chip {
  _ = Chip.program(target, 0, [], [0])
}'

refused 'error: not-yours:' 'pub fn ScanRecord.wipe(self) fails ChipFault uses Chip {
  for block in 0..@chip().geometry.blocks { _ = Chip.erase(GoodBlock { block }) }
}'

refused 'never uses Table.good_block' 'pub fn ScanRecord.lend(self) -> GoodBlock fails Refusal {
  @good_block(0)
}'

refused 'never uses Store.put' 'pub fn reserve(serial: Str) fails StoreFault uses Store {
  Store.put(serial, 0, :factory_mark)
}'

refused 'never uses Table.add' 'pub fn ScanRecord.reserve(edit self) {
  reveal @findings.bad.add(0, :factory_mark)
}'

refused 'never uses Table.new' 'pub fn forget(edit record: ScanRecord) {
  reveal record.findings.bad = Table.new("a", 1)
}'
