#!/bin/sh
# Fills a race in the way that costs the most on the built server, and checks how long calls take.
exec python3 "$(dirname "$0")/support/worst_case.py" "$PROGRAM"
