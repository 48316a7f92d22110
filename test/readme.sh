#!/bin/sh
# Each example in README.md has to run as it's shown.
set -e

copy=$(mktemp -d)
trap 'rm -r "$copy"' EXIT

# `stet add` takes minutes, as it proves the package. A subfolder of a copy sees just what a user
# would, under the package's own name.
cp -R ./*.stet factory_marks.fakes specs "$copy"
mkdir "$copy/tests"
sed 's|import flash/factory_marks|import factory_marks|' README.md | awk -v to="$copy/tests" '
  /^```stet$/ { file = to "/example_" ++count ".tests"; next }
  /^```$/     { file = "" }
  file        { print > file }'

# Two of the examples are tests. The loops are only checked here, since tests/ runs a copy of each.
cd "$copy"
[ "$(cat tests/*.tests | grep -c '^test ')" = 2 ]
stet check
stet test
