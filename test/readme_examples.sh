#!/bin/sh
# Runs each example in README.md, and compares what it prints with the block that follows it.
set -eu
mkdir -p tmp/readme
trap 'rm -rf tmp/readme' EXIT

awk '
  /^```stet/ { count++; file = "tmp/readme/example" count ".stet"; next }
  /^```text/ { file = "tmp/readme/example" count ".txt"; next }
  /^```/ { file = ""; next }
  file { sub(/^import local\/quarantine/, "import quarantine"); print > file }
' README.md

for example in tmp/readme/example*.stet; do
  stet run "$example" > tmp/readme/printed
  diff "${example%.stet}.txt" tmp/readme/printed
done
