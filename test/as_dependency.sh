#!/bin/sh
# Adds the package to a new project, as a user would. It has to arrive with no warning of panics, and
# a program that calls all of it has to keep its own `must not panic`. This fails if a guard comes to
# rest on a claim that only this project's own proofs can reach.
set -eu

package=$PWD
work=$(mktemp -d)
trap 'rm -rf "$work"' EXIT

stet new "$work/user" tool empty
cd "$work/user"

stet add "$package" local/linalg > added.txt 2>&1 || { cat added.txt; exit 1; }
if grep -i -E 'panic|unproved|not proved' added.txt; then exit 1; fi

{
  echo 'must not panic'
  # proved.stet calls everything. Its laws are left out, since they name private modules.
  sed -e 's|^import \./linalg|import local/linalg|' -e '/^part /d' -e '/^import \.\/src/d' \
    "$package/proved.stet"
  echo 'fn main() {'
  echo '  with_real_entries(Matrix.identity(3), Matrix.identity(3), 2.0, Options {})'
  echo '  with_complex_entries(Matrix.identity(3), Matrix.identity(3), Complex(2), Options {})'
  echo '}'
} > src/main.stet

stet prove
stet run src/main.stet
