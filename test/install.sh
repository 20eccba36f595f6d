#!/bin/sh
# `stet add` needs the package's guards proved for any importer's keys, which `stet prove` of this
# project doesn't ask.
set -eu
package=$PWD
folder=$(mktemp -d)
trap 'rm -rf "$folder"' EXIT

stet new "$folder/user" tool empty
cd "$folder/user"
stet add "$package" local/quarantine
