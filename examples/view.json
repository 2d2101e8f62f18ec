{
  "screen": {"width": 800, "height": 480},
  "panels": [
    {"shape": "rectangle", "x": 0, "y": 0, "width": 260, "height": 110},
    {"shape": "circle", "x": 80, "y": 400, "radius": 70},
    {"shape": "polygon", "points": [[800, 380], [800, 480], [520, 480], [580, 380]]}
  ],
  "zooms": [15, 16],
  "markers": {
    "car": {"width": 40, "height": 40},
    "turn": {"width": 32, "height": 32},
    "pin": {"width": 24, "height": 32, "anchor": [12, 32]}
  },
  "places": [
    {"name": "Cafe", "lat": 52.5135, "lon": 13.3620, "marker": "pin", "weight": 2},
    {"name": "Fuel", "lat": 52.5200, "lon": 13.3830, "marker": "pin", "weight": 5},
    {"name": "Parking", "lat": 52.5140, "lon": 13.3950, "marker": "pin", "weight": 4},
    {"name": "Charger", "lat": 52.5190, "lon": 13.4120, "marker": "pin", "weight": 9}
  ],
  "required": [
    {"lat": 52.5155, "lon": 13.3680, "marker": "car"},
    {"lat": 52.5163, "lon": 13.3770, "marker": "turn"}
  ]
}
