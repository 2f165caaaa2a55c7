#!/bin/sh
# Collects 1,000 stems over HTTPS at 300 bytes a second, in two minutes. Run `stet build` first.
set -e
top=$(cd "$(dirname "$0")/.." && pwd)
folder=$(mktemp -d)
trap 'rm -r "$folder"' EXIT
cd "$folder"
PROGRAM="$top/tmp/main" "$top/test/slow_https.py" 1000
