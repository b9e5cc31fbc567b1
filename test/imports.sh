#!/bin/sh
set -e

# An import from the project's root compiles here, but not in a program that has added the package.
if grep -n '^import /' knownbits.stet machine/*.stet rules/*.stet passes/*.stet passes/loads/*.stet; then
  echo "Write these imports as relative paths." >&2
  exit 1
fi
