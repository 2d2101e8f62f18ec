#!/bin/sh
# Runs the built program, $PROGRAM, with the largest screen, zoom, weights and gap.
set -eu

cat > request <<'JSON'
{
  "screen": {"width": 65535, "height": 65535},
  "panels": [{"shape": "rectangle", "x": -65535, "y": -65535, "width": 65535, "height": 65535}],
  "zooms": [0, 30],
  "markers": {"dot": {"width": 1, "height": 1}, "flag": {"width": 1, "height": 1, "anchor": [0, 1]}},
  "places": [
    {"name": "a", "lat": 0, "lon": 180, "marker": "flag", "weight": 1000000000},
    {"name": "b", "lat": 0, "lon": -180, "marker": "flag", "weight": 1000000000},
    {"name": "under the car", "lat": 0, "lon": -180, "marker": "dot", "weight": 1000000000}
  ],
  "required": [{"lat": 0, "lon": 180, "marker": "dot"}]
}
JSON

"$PROGRAM" < request > out
diff - out <<'JSON'
{"step":1,"status":"first","zoom":30,"center":{"lat":0,"lon":-180,"x":0,"y":137438953472},"score":2000000000,"shown":["a","b"]}
JSON

sed 's/"zooms"/"declutter": {"gap": 65535}, &/' request | "$PROGRAM" > out
diff - out <<'JSON'
{"step":1,"status":"first","zoom":30,"center":{"lat":0,"lon":-180,"x":0,"y":137438953472},"score":1000000000,"shown":["a"],"groups":[[0,1,2]]}
JSON
