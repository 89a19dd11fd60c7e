#!/bin/sh
# Releases programs that use the package, as a user would. Run it from the package's folder.
#
# A caller's release proves most of the package's claims again, without proofs/found/, and the
# prover's work differs with the program and with the package's name. So a proof that only just
# passes here can fail there.
set -eu

package=$PWD
work=$(mktemp -d)
trap 'rm -rf "$work"' EXIT

# Starts an empty program, with the package added under a scope. A new user has no proofs cached.
start() {
  cd "$(mktemp -d "$work/XXXXXX")"
  export STET_CACHE="$PWD/cache"
  stet new "$1" tool > /dev/null
  cd "$1"
  rm -r src/* test/*
  stet add "$package" "$1/vertexstreams"
}

# A release gives the prover longer than `stet prove` does. Passing both leaves a margin for other callers.
release() {
  stet prove --time-limit none
  stet release
}

# Prints the README's nth block in a language.
block() {
  awk -v fence="\`\`\`$1" -v wanted="$2" '
    /^```/ { is_inside = $0 == fence && ++seen == wanted; next }
    is_inside
  ' "$package/README.md"
}

for example in 1 2; do
  start game
  block stet "$example" > src/main.stet
  release
  out/main > "$work/printed"
  block text "$example" | diff - "$work/printed"
done

# This program calls plan, plan_compact and index_buffer, and knows the package by another name.
start acme
sed 's|^import vertexstreams|import acme/vertexstreams|' "$package/test/large.stet" > src/main.stet
stet check --fix
release
