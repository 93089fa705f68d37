#!/bin/sh
# Starts the built server on data that an earlier release saved.
exec python3 "$(dirname "$0")/support/old_data.py" "$PROGRAM"
