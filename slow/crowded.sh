#!/bin/sh
# Closes and replays the most crowded draws that the limits allow, which takes a few minutes.
# Usage: slow/crowded.sh PROGRAM [PORT]
set -e
DATA=$(mktemp -d)
trap 'rm -r "$DATA"' EXIT
PORT=${2:-8099}
DATA=$DATA PROGRAM=$1 PORT=$PORT URL=http://127.0.0.1:$PORT "$(dirname "$0")/../test/run.py" --slow
