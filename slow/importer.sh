#!/bin/sh
# Adds the package to a new program, as a game would. A program proves less from a package's claims
# than the package itself does, so only this shows what its users can count on.
set -eu

package=$PWD
game=$(mktemp -d)
trap 'rm -rf "$game"' EXIT
cd "$game"
stet new . tool empty
rm -f src/main.tests
stet add "$package" games/bankshot

# The README's example runs, and a program that has to terminate may use it.
{
  printf 'must terminate\n\n'
  sed -n '/^```stet$/,/^```$/p' "$package/README.md" | grep -v '^```'
} > src/main.stet

stet run src/main.stet | grep '^Drop Cell { row: 2, column: 2 }$'
stet prove
