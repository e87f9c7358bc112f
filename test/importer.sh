#!/bin/sh
# Adds the package to a new project, and uses it there as README.md says to, in a program that has
# to prove that it can't panic. An importer proves again what it relies on, so the package's own
# proofs can pass while these fail.
set -eu

package=$PWD
project=$(mktemp -d)
trap 'rm -rf "$project"' EXIT

# Prints the README's block of code in this language.
readme_block() {
  sed -n "/^\`\`\`$1\$/,/^\`\`\`\$/p" "$package/README.md" | sed '1d;$d'
}

cd "$project"
stet new . tool empty
stet add "$package" local/phrasefolders
{ printf 'must not panic\n\n'; readme_block stet; } > src/main.stet

[ "$(stet run src/main.stet)" = "$(readme_block text)" ]
stet prove
