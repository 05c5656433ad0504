#!/bin/sh
# Does what "Try it" in README.md says, on a fresh copy. The commands, the lines for go.mod, the
# example and its output are all read from README.md. It runs in the package's folder.
set -eu

fail() {
  echo "$1" >&2
  exit 1
}

try_it() { sed -n '/^## Try it$/,/^## /p' "$copy/README.md"; }

work=$(mktemp -d)
trap 'rm -rf "$work"' EXIT
copy=$work/copy

# The copy has what would be committed, and so nothing that an earlier build left behind.
git init --quiet "$copy"
git --git-dir="$copy/.git" --work-tree=. add --all
cd "$copy"
git checkout-index --all

# The commands are the indented lines. They build a release, and each succeeds in turn.
try_it | sed -n '/^```/,/^```/d; s/^    //p' > "$work/commands"
grep '^stet release ' "$work/commands" | grep -qv -e --no-tests ||
  fail "README.md's commands don't make a tested release"
while read -r line; do
  eval "$line" < /dev/null >> "$work/printed" || fail "$(cat "$work/printed"; echo "failed: $line")"
done < "$work/commands"

sed -n 's/^  -> //p' "$work/printed" | sed -n '1p; $p' > "$work/first-and-last"
diff -u - "$work/first-and-last" <<END
shelve copy 100 at branch 1
ship copy 100 to branch 4 (request 11)
END

# The example runs in a module of the user's own.
mkdir "$work/own"
cd "$work/own"
go mod init example
try_it | grep -Eo '`(require|replace) [^`]*`' | tr -d '`' | sed 's|PATH|../copy|' >> go.mod
try_it | sed -n '/^```go$/,/^```$/p' | grep -v '^```' > main.go
go run . > "$work/orders"
diff -u - "$work/orders" <<END
shelve copy 100 at branch 1
pull copy 100 at branch 1 (request 10)
ship copy 100 to branch 3 (request 10)
release copy 100, last seen at branch 1 (request 10)
set aside copy 101 at branch 3 (request 10)
shelve copy 100 at branch 2
END

# README.md shows just what it prints.
try_it | sed -n '/^```text$/,/^```$/p' | grep -v '^```' | diff -u - "$work/orders"

changed=$(git -C "$copy" ls-files --modified --others --exclude-standard)
[ -z "$changed" ] || fail "following README.md left these to commit: $changed"

# The example also runs if that module keeps its dependencies in vendor/. That has to hold all
# that the package needs, since the machine that builds it may have no copy of this project.
go mod vendor
mv "$copy" "$work/elsewhere"
go run . > "$work/vendored-orders"
diff -u "$work/orders" "$work/vendored-orders"
