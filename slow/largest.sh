#!/bin/sh
# The largest trees, each shared with as many members as the quotas allow.
# It needs PROGRAM, PORT and an empty database in DATABASE_URL, as the scripts in test/ do.
set -e
export MEMBERS=100
"$(dirname "$0")/../test/largest.py"
"$(dirname "$0")/../test/largest_moves.py"
"$(dirname "$0")/../test/largest_unshares.py"
