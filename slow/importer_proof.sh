#!/bin/sh
# Proves that a program which uses the package can't panic. An importer proves again what it relies
# on, so the package's own proofs can pass while these fail. Run it from the project's top after any
# change to a claim. It takes about a minute and a half.
exec sh test/importer.sh --prove
