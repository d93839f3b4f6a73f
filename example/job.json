{
  "crane": { "x_m": 0, "y_m": 0 },
  "chart": [
    { "radius_m": 6, "capacity_kg": 1500 },
    { "radius_m": 10, "capacity_kg": 900 },
    { "radius_m": 14, "capacity_kg": 550 }
  ],
  "cell_range_kg": 2000,
  "openings": [
    { "name": "W1", "x_m": 0, "y_m": 6 },
    { "name": "W2", "x_m": 4.5, "y_m": 6 },
    { "name": "W3", "x_m": 9, "y_m": 6 }
  ],
  "panes": [
    { "name": "P1", "opening": "W1", "weight_kg": 620, "rigging_kg": 85, "blocks": ["W2"] },
    { "name": "P2", "opening": "W2", "weight_kg": 480, "rigging_kg": 85, "blocks": ["W3"] },
    { "name": "P3", "opening": "W3", "weight_kg": 410, "rigging_kg": 60 }
  ]
}
