#!/bin/sh
# The server refuses to start with an admin's token of 15 bytes, and says why.
ADMIN_TOKEN=123456789012345 timeout 30 "$PROGRAM" 2> log
status=$?
cat log
[ $status -eq 2 ] && grep -q "under 16 bytes" log
