#!/bin/sh
# Fills a race to each of its limits on the built server, and checks what a follower is sent.
exec python3 "$(dirname "$0")/support/full_size.py" "$PROGRAM"
