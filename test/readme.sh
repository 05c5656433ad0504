#!/bin/sh
# Builds the release on a fresh copy, as README.md tells a user to. It runs in the package's folder.
set -eu

work=$(mktemp -d)
trap 'rm -rf "$work"' EXIT
copy=$work/copy

# The copy has what would be committed, and so nothing that an earlier build left behind.
git init --quiet "$copy"
git --git-dir="$copy/.git" --work-tree=. add --all
cd "$copy"
git checkout-index --all

stet release holdrouter.stet --lib c -o hosts/go/lib
