#!/bin/sh
# Adds the package to a new project as README.md says, since a caller's proofs see less of it there
# than its own do.
set -eu

package=$PWD
project=$(mktemp -d)
trap 'rm -rf "$project"' EXIT
cd "$project"
stet new . tool empty
stet add "$package" local/primes

# README.md's example is accepted in a program that mustn't panic.
{
  printf 'must not panic\n\n'
  sed -n '/^```stet$/,/^```$/p' "$package/README.md" | grep -v '^```'
} > src/main.stet
stet prove --thorough

# So is any other use. A guard that only the package's claims rule out passes here, but may be held
# against a caller, depending on what else it proves. So the package has to keep none.
cd "$package"
stet check primes.stet -v > "$project/guards.txt" 2>&1
cat "$project/guards.txt"
grep -q '^Guards  *[0-9]* proved, 0 remain$' "$project/guards.txt"
