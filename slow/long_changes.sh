#!/bin/sh
# Writes in the middle of the match and a clearing of 200,000 children. Run it as largest.sh is run.
set -e
exec "$(dirname "$0")/../test/long_changes.py" 200000
