{
  "name": "Strait",
  "life_years": 25,
  "required_percent": 99,
  "margin_db": 0.5,
  "rates": [
    {"gbps": 400, "snr_db": 12.5},
    {"gbps": 600, "snr_db": 17},
    {"gbps": 800, "snr_db": 19.2}
  ],
  "channels": {
    "count": 6, "first_thz": 192, "spacing_ghz": 600, "symbol_rate_gbd": 95, "launch_dbm": 2
  },
  "fiber": {"aging_db_per_km_year": {"low": 0, "high": 0.0002}, "nonlinear_snr_db": 39},
  "amplifiers": {
    "repeater": {
      "gain_db": [[192, 18.5], [194, 19.5], [195, 19]],
      "noise_figure_db": [[193, 4.5]],
      "limit_dbm": 10,
      "fade_db_per_year": {"low": 0, "high": 0.02}
    }
  },
  "filters": {"equalizer": {"loss_db": [[192, 0.5], [194, 2], [195, 1]]}},
  "seabeds": {
    "shelf": {"repairs_per_1000_km_year": 0.5, "repair_db": {"low": 0.2, "high": 0.8}},
    "deep": {"repairs_per_1000_km_year": 0.05, "repair_db": {"low": 1.5, "high": 3}}
  },
  "spans": [
    {"name": "West shore", "km": 90, "loss_db": 15, "seabed": "shelf", "amplifier": "repeater"},
    {"name": "Slope", "km": 100, "loss_db": 16.5, "seabed": "deep", "amplifier": "repeater"},
    {"name": "Trench", "km": 110, "loss_db": 18, "seabed": "deep", "amplifier": "repeater",
     "filter": "equalizer"},
    {"name": "East shore", "km": 95, "loss_db": 16, "seabed": "shelf", "amplifier": "repeater"}
  ]
}
