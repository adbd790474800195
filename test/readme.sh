#!/bin/sh
# Tries README.md's examples as a user would, in a new program that adds this package. Each has to
# check with no warning, owe no proofs, and print what its comments say.
set -eu
package=$PWD
program=$(mktemp -d)
trap 'rm -rf "$program"' EXIT
cd "$program"

stet new . tool empty
stet add "$package" robots/sweeps
examples=$(grep -c '^```stet$' "$package/README.md")

for example in $(seq "$examples"); do
  awk -v wanted="$example" '/^```/ { is_in = $0 == "```stet" && ++seen == wanted; next } is_in' \
    "$package/README.md" > src/main.stet

  stet check -v > checked 2>&1 || { cat checked; exit 1; }
  if grep warning checked; then exit 1; fi

  # A `proved require` anywhere in the package would make each user prove the code around it.
  stet prove > proved 2>&1 || { cat proved; exit 1; }
  if grep '^Proved' proved; then exit 1; fi

  sed -n 's|.*Console.print.*  // ||p' src/main.stet > expected
  test -s expected
  stet run src/main.stet > printed
  diff expected printed
done
