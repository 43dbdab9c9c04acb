#!/bin/sh
# The largest island that the limits allow: 1,000 hotels, 36 months, and close to 20,000 cells.
# Run it with the built server's path in PROGRAM. It takes over a minute.
set -e
PORT="${PORT:-8095}" "$(dirname "$0")/../test/island.py" 1000 47 19
