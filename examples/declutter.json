{
  "screen": {"width": 800, "height": 480},
  "zooms": [15],
  "markers": {
    "car": {"width": 40, "height": 40},
    "pin": {"width": 24, "height": 32, "anchor": [12, 32]}
  },
  "declutter": {"gap": 4},
  "places": [
    {"name": "Cafe", "lat": 52.5171, "lon": 13.3804, "marker": "pin", "weight": 3},
    {"name": "Fuel", "lat": 52.5170, "lon": 13.3800, "marker": "pin", "weight": 5},
    {"name": "Bank", "lat": 52.5160, "lon": 13.3700, "marker": "pin", "weight": 1}
  ],
  "required": [{"lat": 52.5163, "lon": 13.3770, "marker": "car"}]
}
