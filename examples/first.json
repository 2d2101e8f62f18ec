{
  "screen": {"width": 800, "height": 480},
  "panels": [{"shape": "rectangle", "x": 0, "y": 0, "width": 260, "height": 480}],
  "zooms": [15, 16],
  "markers": {"car": {"width": 40, "height": 40}, "pin": {"width": 24, "height": 32}},
  "places": [
    {"name": "Cafe", "lat": 52.515, "lon": 13.362, "marker": "pin", "weight": 2},
    {"name": "Fuel", "lat": 52.518, "lon": 13.390, "marker": "pin", "weight": 5}
  ],
  "required": [{"lat": 52.516, "lon": 13.377, "marker": "car"}]
}
