#!/usr/bin/env bash
# Runs README.md's example of a contest, and checks that it prints the lines that README.md shows.
set -euo pipefail
readme=$(dirname "$0")/../README.md

# Prints the example's blocks of this kind.
blocks() {
  awk -v opening="\`\`\`$1" '/^## / { here = /Running a contest/ } /^```$/ { shown = 0 } shown
    here && $0 == opening { shown = 1 }' "$readme"
}

ORGANIZER_NAME=olga ORGANIZER_PASSWORD='a long password' "$PROGRAM" >/dev/null 2>log &
server=$!
trap 'kill "$server"; wait "$server"' EXIT
curl -fs --retry 30 --retry-delay 1 --retry-all-errors "$URL/healthz" >/dev/null

blocks sh | sed "s|http://127.0.0.1:8080|$URL|" | sh -e >printed
blocks text >shown
python3 - <<'PYTHON'
import re

printed, shown = (open(name, encoding="utf-8").read() for name in ["printed", "shown"])
pattern = ".*".join(re.escape(part) for part in shown.split("…"))
assert shown and re.fullmatch(pattern, printed), f"the example printed:\n{printed}"
PYTHON
