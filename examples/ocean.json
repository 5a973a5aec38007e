{
  "name": "Ocean",
  "life_years": 25,
  "required_percent": 99,
  "margin_db": 0.5,
  "rates": [
    {"gbps": 200, "snr_db": 5.5},
    {"gbps": 250, "snr_db": 7.1},
    {"gbps": 300, "snr_db": 8.6},
    {"gbps": 350, "snr_db": 10},
    {"gbps": 400, "snr_db": 11.4},
    {"gbps": 450, "snr_db": 12.8}
  ],
  "channels": {
    "count": 60, "first_thz": 191.5, "spacing_ghz": 75, "symbol_rate_gbd": 69, "launch_dbm": 0
  },
  "fiber": {"aging_db_per_km_year": {"low": 0.00004, "high": 0.0003}, "nonlinear_snr_db": 37},
  "amplifiers": {
    "r": {
      "gain_db": [
        [191.4, 14.07], [191.63, 14.27], [191.86, 14.42], [192.09, 14.51], [192.32, 14.55],
        [192.55, 14.56], [192.78, 14.53], [193.01, 14.49], [193.24, 14.45], [193.47, 14.41],
        [193.7, 14.40], [193.93, 14.41], [194.16, 14.44], [194.39, 14.47], [194.62, 14.51],
        [194.85, 14.53], [195.08, 14.52], [195.31, 14.47], [195.54, 14.38], [195.77, 14.23],
        [196, 14.03]
      ],
      "noise_figure_db": [[191.4, 4.4], [194.5, 4.6], [196, 5.2]],
      "limit_dbm": 18,
      "fade_db_per_year": {"low": 0, "high": 0.02}
    }
  },
  "filters": {
    "eq": {
      "loss_db": [
        [191.4, 0.77], [191.63, 2.65], [191.86, 4.02], [192.09, 4.89], [192.32, 5.30],
        [192.55, 5.34], [192.78, 5.09], [193.01, 4.70], [193.24, 4.29], [193.47, 3.99],
        [193.7, 3.86], [193.93, 3.94], [194.16, 4.20], [194.39, 4.56], [194.62, 4.90],
        [194.85, 5.10], [195.08, 5.02], [195.31, 4.56], [195.54, 3.64], [195.77, 2.23],
        [196, 0.30]
      ]
    }
  },
  "seabeds": {
    "shelf": {"repairs_per_1000_km_year": 0.4, "repair_db": {"low": 0.2, "high": 0.5}},
    "deep": {"repairs_per_1000_km_year": 0.03, "repair_db": {"low": 1.5, "high": 3}},
    "ridge": {"repairs_per_1000_km_year": 0.1, "repair_db": {"low": 1, "high": 2.5}}
  },
  "spans": [
    {"name": "West shelf 1", "km": 75, "loss_db": 12.2, "seabed": "shelf", "amplifier": "r"},
    {"name": "West shelf 2", "km": 76, "loss_db": 12.2, "seabed": "shelf", "amplifier": "r"},
    {"name": "West shelf 3", "km": 71, "loss_db": 11.5, "seabed": "shelf", "amplifier": "r"},
    {"name": "West shelf 4", "km": 71, "loss_db": 11.3, "seabed": "shelf", "amplifier": "r"},
    {"name": "West plain 1", "km": 70, "loss_db": 11.4, "seabed": "deep", "amplifier": "r"},
    {"name": "West plain 2", "km": 73, "loss_db": 11.5, "seabed": "deep", "amplifier": "r"},
    {"name": "West plain 3", "km": 76, "loss_db": 12.1, "seabed": "deep", "amplifier": "r"},
    {"name": "West plain 4", "km": 73, "loss_db": 11.5, "seabed": "deep", "amplifier": "r"},
    {"name": "West plain 5", "km": 76, "loss_db": 12.0, "seabed": "deep", "amplifier": "r"},
    {"name": "West plain 6", "km": 79, "loss_db": 12.5, "seabed": "deep", "amplifier": "r"},
    {"name": "West plain 7", "km": 53, "loss_db": 8.6, "seabed": "deep", "amplifier": "r", "filter": "eq"},
    {"name": "West plain 8", "km": 79, "loss_db": 12.8, "seabed": "deep", "amplifier": "r"},
    {"name": "West plain 9", "km": 79, "loss_db": 12.7, "seabed": "deep", "amplifier": "r"},
    {"name": "West plain 10", "km": 70, "loss_db": 11.4, "seabed": "deep", "amplifier": "r"},
    {"name": "West plain 11", "km": 70, "loss_db": 11.2, "seabed": "deep", "amplifier": "r"},
    {"name": "West plain 12", "km": 72, "loss_db": 11.4, "seabed": "deep", "amplifier": "r"},
    {"name": "West plain 13", "km": 72, "loss_db": 11.5, "seabed": "deep", "amplifier": "r"},
    {"name": "West plain 14", "km": 79, "loss_db": 12.5, "seabed": "deep", "amplifier": "r"},
    {"name": "West plain 15", "km": 80, "loss_db": 12.7, "seabed": "deep", "amplifier": "r"},
    {"name": "West plain 16", "km": 79, "loss_db": 12.7, "seabed": "deep", "amplifier": "r"},
    {"name": "West plain 17", "km": 73, "loss_db": 11.6, "seabed": "deep", "amplifier": "r"},
    {"name": "West plain 18", "km": 56, "loss_db": 9.1, "seabed": "deep", "amplifier": "r", "filter": "eq"},
    {"name": "West plain 19", "km": 79, "loss_db": 12.4, "seabed": "deep", "amplifier": "r"},
    {"name": "West plain 20", "km": 73, "loss_db": 11.7, "seabed": "deep", "amplifier": "r"},
    {"name": "West plain 21", "km": 78, "loss_db": 12.4, "seabed": "deep", "amplifier": "r"},
    {"name": "West plain 22", "km": 75, "loss_db": 12.0, "seabed": "deep", "amplifier": "r"},
    {"name": "West plain 23", "km": 77, "loss_db": 12.3, "seabed": "deep", "amplifier": "r"},
    {"name": "West plain 24", "km": 73, "loss_db": 11.8, "seabed": "deep", "amplifier": "r"},
    {"name": "West plain 25", "km": 81, "loss_db": 13.0, "seabed": "deep", "amplifier": "r"},
    {"name": "West plain 26", "km": 71, "loss_db": 11.4, "seabed": "deep", "amplifier": "r"},
    {"name": "West plain 27", "km": 78, "loss_db": 12.5, "seabed": "deep", "amplifier": "r"},
    {"name": "West plain 28", "km": 75, "loss_db": 12.1, "seabed": "deep", "amplifier": "r"},
    {"name": "West plain 29", "km": 54, "loss_db": 8.8, "seabed": "deep", "amplifier": "r", "filter": "eq"},
    {"name": "West plain 30", "km": 71, "loss_db": 11.2, "seabed": "deep", "amplifier": "r"},
    {"name": "Ridge 1", "km": 76, "loss_db": 12.0, "seabed": "ridge", "amplifier": "r"},
    {"name": "Ridge 2", "km": 75, "loss_db": 11.9, "seabed": "ridge", "amplifier": "r"},
    {"name": "Ridge 3", "km": 77, "loss_db": 12.3, "seabed": "ridge", "amplifier": "r"},
    {"name": "Ridge 4", "km": 80, "loss_db": 12.6, "seabed": "ridge", "amplifier": "r"},
    {"name": "Ridge 5", "km": 78, "loss_db": 12.5, "seabed": "ridge", "amplifier": "r"},
    {"name": "Ridge 6", "km": 75, "loss_db": 11.9, "seabed": "ridge", "amplifier": "r"},
    {"name": "Ridge 7", "km": 75, "loss_db": 12.0, "seabed": "ridge", "amplifier": "r"},
    {"name": "Ridge 8", "km": 79, "loss_db": 12.7, "seabed": "ridge", "amplifier": "r"},
    {"name": "Ridge 9", "km": 71, "loss_db": 11.5, "seabed": "ridge", "amplifier": "r"},
    {"name": "Ridge 10", "km": 54, "loss_db": 8.7, "seabed": "ridge", "amplifier": "r", "filter": "eq"},
    {"name": "East plain 1", "km": 80, "loss_db": 12.6, "seabed": "deep", "amplifier": "r"},
    {"name": "East plain 2", "km": 81, "loss_db": 13.0, "seabed": "deep", "amplifier": "r"},
    {"name": "East plain 3", "km": 80, "loss_db": 12.8, "seabed": "deep", "amplifier": "r"},
    {"name": "East plain 4", "km": 80, "loss_db": 12.9, "seabed": "deep", "amplifier": "r"},
    {"name": "East plain 5", "km": 74, "loss_db": 11.9, "seabed": "deep", "amplifier": "r"},
    {"name": "East plain 6", "km": 80, "loss_db": 12.7, "seabed": "deep", "amplifier": "r"},
    {"name": "East plain 7", "km": 77, "loss_db": 12.3, "seabed": "deep", "amplifier": "r"},
    {"name": "East plain 8", "km": 79, "loss_db": 12.5, "seabed": "deep", "amplifier": "r"},
    {"name": "East plain 9", "km": 70, "loss_db": 11.1, "seabed": "deep", "amplifier": "r"},
    {"name": "East plain 10", "km": 74, "loss_db": 11.7, "seabed": "deep", "amplifier": "r"},
    {"name": "East plain 11", "km": 53, "loss_db": 8.5, "seabed": "deep", "amplifier": "r", "filter": "eq"},
    {"name": "East plain 12", "km": 77, "loss_db": 12.1, "seabed": "deep", "amplifier": "r"},
    {"name": "East plain 13", "km": 77, "loss_db": 12.3, "seabed": "deep", "amplifier": "r"},
    {"name": "East plain 14", "km": 74, "loss_db": 12.0, "seabed": "deep", "amplifier": "r"},
    {"name": "East plain 15", "km": 76, "loss_db": 12.3, "seabed": "deep", "amplifier": "r"},
    {"name": "East plain 16", "km": 74, "loss_db": 11.9, "seabed": "deep", "amplifier": "r"},
    {"name": "East plain 17", "km": 75, "loss_db": 12.1, "seabed": "deep", "amplifier": "r"},
    {"name": "East plain 18", "km": 76, "loss_db": 12.3, "seabed": "deep", "amplifier": "r"},
    {"name": "East plain 19", "km": 72, "loss_db": 11.4, "seabed": "deep", "amplifier": "r"},
    {"name": "East plain 20", "km": 72, "loss_db": 11.4, "seabed": "deep", "amplifier": "r"},
    {"name": "East plain 21", "km": 73, "loss_db": 11.5, "seabed": "deep", "amplifier": "r"},
    {"name": "East plain 22", "km": 58, "loss_db": 9.4, "seabed": "deep", "amplifier": "r", "filter": "eq"},
    {"name": "East plain 23", "km": 74, "loss_db": 11.8, "seabed": "deep", "amplifier": "r"},
    {"name": "East plain 24", "km": 72, "loss_db": 11.5, "seabed": "deep", "amplifier": "r"},
    {"name": "East plain 25", "km": 75, "loss_db": 12.0, "seabed": "deep", "amplifier": "r"},
    {"name": "East plain 26", "km": 75, "loss_db": 12.2, "seabed": "deep", "amplifier": "r"},
    {"name": "East plain 27", "km": 81, "loss_db": 13.1, "seabed": "deep", "amplifier": "r"},
    {"name": "East plain 28", "km": 79, "loss_db": 12.7, "seabed": "deep", "amplifier": "r"},
    {"name": "East plain 29", "km": 81, "loss_db": 12.8, "seabed": "deep", "amplifier": "r"},
    {"name": "East plain 30", "km": 82, "loss_db": 13.3, "seabed": "deep", "amplifier": "r"},
    {"name": "East plain 31", "km": 80, "loss_db": 12.9, "seabed": "deep", "amplifier": "r"},
    {"name": "East plain 32", "km": 76, "loss_db": 12.1, "seabed": "deep", "amplifier": "r"},
    {"name": "East plain 33", "km": 55, "loss_db": 8.7, "seabed": "deep", "amplifier": "r", "filter": "eq"},
    {"name": "East plain 34", "km": 80, "loss_db": 12.7, "seabed": "deep", "amplifier": "r"},
    {"name": "East plain 35", "km": 73, "loss_db": 11.5, "seabed": "deep", "amplifier": "r"},
    {"name": "East plain 36", "km": 73, "loss_db": 11.7, "seabed": "deep", "amplifier": "r"},
    {"name": "East plain 37", "km": 71, "loss_db": 11.3, "seabed": "deep", "amplifier": "r"},
    {"name": "East plain 38", "km": 70, "loss_db": 11.1, "seabed": "deep", "amplifier": "r"},
    {"name": "East shelf 1", "km": 79, "loss_db": 12.5, "seabed": "shelf", "amplifier": "r"},
    {"name": "East shelf 2", "km": 71, "loss_db": 11.6, "seabed": "shelf", "amplifier": "r"},
    {"name": "East shelf 3", "km": 79, "loss_db": 12.4, "seabed": "shelf", "amplifier": "r"},
    {"name": "East shelf 4", "km": 73, "loss_db": 11.7, "seabed": "shelf", "amplifier": "r"},
    {"name": "East shelf 5", "km": 72, "loss_db": 11.6, "seabed": "shelf", "amplifier": "r"},
    {"name": "East shelf 6", "km": 75, "loss_db": 12.0, "seabed": "shelf", "amplifier": "r"}
  ]
}
