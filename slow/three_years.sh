#!/bin/sh
# Runs three_years.scene in a copy of the project. It takes minutes, and as a .tests file it would
# be part of every `stet test`, even in this folder.
set -e
cd "$(dirname "$0")/.."
copy=$(mktemp -d)
trap 'rm -r "$copy"' EXIT
cp -R package.stet saved src "$copy"
cp slow/three_years.scene "$copy/src/three_years.tests"
cd "$copy"
stet test src/three_years.tests
