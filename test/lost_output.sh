#!/bin/sh
# Runs the built program, $PROGRAM, with a full disk behind its output.
set -eu

if [ ! -w /dev/full ]; then
  echo "there's no /dev/full" > "$SKIP_FILE"
  exit 0
fi

code=0
"$PROGRAM" > /dev/full 2> complaint <<'JSON' || code=$?
{
  "screen": {"width": 100, "height": 50},
  "zooms": [0],
  "markers": {"dot": {"width": 1, "height": 1}},
  "required": [{"lat": 0, "lon": 0, "marker": "dot"}]
}
JSON

test "$code" = 3
grep -q '^best-view: the output is incomplete: ' complaint
