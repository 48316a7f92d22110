#!/bin/sh
# A program that forges a scan's record or its failure, or erases without a record, mustn't build.
set -e

mkdir -p tmp
program=tmp/forgery.stet

# Builds a program whose main has the given body, and prints what the compiler said.
build() {
  printf '%s\n' 'import json' 'import factory_marks { Chip, GoodBlock, ScanRecord, UnlistedBlock }' \
    "fn main() { $1 }" > $program
  stet build $program --dev -o tmp/forgery 2>&1
}

# The error has to be the expected one, so that a slip in this script doesn't pass for a refusal.
refused() {
  if output=$(build "$2"); then
    echo "this built: $2"
    exit 1
  fi

  case $output in
    *"error: $1:"*) ;;
    *) echo "expected $1 for: $2"; echo "$output"; exit 1 ;;
  esac
}

refused private-field '_ = ScanRecord { findings: none }'
refused private-field 'record = factory_marks.scan(); _ = reveal record.findings'
refused not-public '_ = factory_marks.Issued(1)'
refused unmet-trait '_ = json.decode<ScanRecord>("")'
refused not-yours '_ = Chip.erase(GoodBlock { block: 3 })'
refused not-yours '_ = Chip.program(GoodBlock { block: 3 }, 0, "x", "")'
refused private-field '_ = factory_marks.scan() catch UnlistedBlock(named) {
  UnlistedBlock { ..named, block: 0 }.list()
}'
refused private-field '_ = factory_marks.scan() catch UnlistedBlock(named) {
  var other = named
  other.block = 0
  other.list()
}'
refused unmet-trait '_ = json.decode<UnlistedBlock>("")'

# Nor may it get past the reserved blocks, or add to what the package holds in memory.
refused private-field '_ = factory_marks.ChipRecord { scanned: factory_marks.scan() }'
refused private-field 'var record = factory_marks.start(); record.scanned.erase(12)'
refused not-public '_ = factory_marks.Memory.entries(Chip.identify())'

rm $program
