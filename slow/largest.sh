#!/bin/sh
# The largest island that the limits allow: 1,000 hotels, 36 months, and close to 20,000 cells.
# Run it with the built server's path in PROGRAM. It takes about twenty minutes.
set -e
export PORT="${PORT:-8095}"
"$(dirname "$0")/../test/island.py" 1000 47 19 plain plain
"$(dirname "$0")/../test/island.py" 1000 47 19 grouped grouped
"$(dirname "$0")/../test/island.py" 1000 47 19 plain+changes plain+changes
"$(dirname "$0")/../test/island.py" 1000 47 19 grouped+changes grouped+changes
"$(dirname "$0")/shut_hotels.py"
