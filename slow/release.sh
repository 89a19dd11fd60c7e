#!/bin/sh
# Releases the README's examples as a user would, and compares what they print with the README.
# Run it from the package's folder.
#
# A caller's release proves most of the package's claims again, without proofs/found/. So it can
# fail although the package's own proofs pass.
set -eu

package=$PWD
work=$(mktemp -d)
trap 'rm -rf "$work"' EXIT

# A new user has no proofs cached either.
export STET_CACHE="$work/cache"

# Prints the README's nth block in a language.
block() {
  awk -v fence="\`\`\`$1" -v wanted="$2" '
    /^```/ { is_inside = $0 == fence && ++seen == wanted; next }
    is_inside
  ' "$package/README.md"
}

# Releases the program, and compares what it prints with the README's nth output.
release() {
  stet release
  out/main > "$work/printed"
  block text "$1" | diff - "$work/printed"
}

stet new "$work/game" tool > /dev/null
cd "$work/game"
rm -r src/* test/*
stet add "$package" game/vertexstreams

block stet 1 > src/main.stet
release 1

# The second example takes the place of the first one's planning and printing.
{
  block stet 1 | sed '/vertexstreams\.plan(/,$d'
  block stet 2 | sed 's/^./  &/'
  echo '}'
} > src/main.stet
release 2
