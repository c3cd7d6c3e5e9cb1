#!/bin/sh
# Adds the package to a new project as README.md says, since a caller's proofs see less of it there
# than its own do.
set -eu

package=$PWD
project=$(mktemp -d)
trap 'rm -rf "$project"' EXIT
cd "$project"
stet new . tool empty
stet add "$package" local/primes

# README.md's example is accepted in a program that mustn't panic.
{
  printf 'must not panic\n\n'
  sed -n '/^```stet$/,/^```$/p' "$package/README.md" | grep -v '^```'
} > src/main.stet
stet prove --thorough
