#!/bin/sh
# The largest round that the limits allow: 200,000 children, each ranking 30 of 1,000 schools. Run it
# in an empty folder, with PROGRAM and PORT set as for test/round.py.
set -e
exec "$(dirname "$0")/../test/round.py" 200000 1000
