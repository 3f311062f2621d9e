#!/bin/sh
# Fills both open years of a notebook, which takes over a minute.
cd "$(dirname "$0")/.." || exit
BOTH_YEARS=1 exec stet test --scripts --script-env BOTH_YEARS --only full_notebook
