#!/bin/sh
# Builds the server, and runs practices.py against it on a database that's then thrown away.
set -e
cd "$(dirname "$0")/.."
stet build
data=$(mktemp -d)
trap 'rm -rf "$data"' EXIT
DATABASE_URL= DATA=$data PROGRAM=tmp/main PORT=8099 URL=http://127.0.0.1:8099 \
  kit/bin/with-database slow/practices.py
