{
  "name": "Pacific",
  "life_years": 25,
  "required_percent": 99.9,
  "margin_db": 0.5,
  "rates": [
    {"gbps": 75, "snr_db": 3.0},
    {"gbps": 100, "snr_db": 3.95},
    {"gbps": 125, "snr_db": 4.9},
    {"gbps": 150, "snr_db": 5.85},
    {"gbps": 175, "snr_db": 6.8},
    {"gbps": 200, "snr_db": 7.75},
    {"gbps": 225, "snr_db": 8.7},
    {"gbps": 250, "snr_db": 9.65},
    {"gbps": 275, "snr_db": 10.6},
    {"gbps": 300, "snr_db": 11.55},
    {"gbps": 325, "snr_db": 12.5},
    {"gbps": 350, "snr_db": 13.45}
  ],
  "channels": {
    "count": 120,
    "first_thz": 191.45,
    "spacing_ghz": 37.5,
    "symbol_rate_gbd": 35.0,
    "launch_dbm": -2
  },
  "fiber": {"aging_db_per_km_year": {"low": 0.00004, "high": 0.0003}, "nonlinear_snr_db": 34},
  "amplifiers": {
    "short": {
      "gain_db": [
        [191.3, 10.95], [191.55, 11.17], [191.8, 11.28], [192.05, 11.29], [192.3, 11.29],
        [192.55, 11.3], [192.8, 11.28], [193.05, 11.22], [193.3, 11.17], [193.55, 11.2],
        [193.8, 11.31], [194.05, 11.39], [194.3, 11.39], [194.55, 11.35], [194.8, 11.33],
        [195.05, 11.3], [195.3, 11.21], [195.55, 11.07], [195.8, 10.94], [196.05, 10.86]
      ],
      "noise_figure_db": [[191.3, 4.7], [194, 4.6], [196.05, 5.2]],
      "limit_dbm": 18.75,
      "fade_db_per_year": {"low": 0, "high": 0.02}
    },
    "medium": {
      "gain_db": [
        [191.3, 12.63], [191.55, 12.8], [191.8, 12.84], [192.05, 12.85], [192.3, 12.87],
        [192.55, 12.88], [192.8, 12.83], [193.05, 12.77], [193.3, 12.79], [193.55, 12.89],
        [193.8, 12.98], [194.05, 13.0], [194.3, 12.97], [194.55, 12.94], [194.8, 12.92],
        [195.05, 12.86], [195.3, 12.75], [195.55, 12.63], [195.8, 12.57], [196.05, 12.54]
      ],
      "noise_figure_db": [[191.3, 4.6], [194, 4.5], [196.05, 5.1]],
      "limit_dbm": 19.0,
      "fade_db_per_year": {"low": 0, "high": 0.02}
    },
    "long": {
      "gain_db": [
        [191.3, 14.27], [191.55, 14.37], [191.8, 14.4], [192.05, 14.44], [192.3, 14.46],
        [192.55, 14.43], [192.8, 14.38], [193.05, 14.38], [193.3, 14.46], [193.55, 14.57],
        [193.8, 14.61], [194.05, 14.58], [194.3, 14.54], [194.55, 14.53], [194.8, 14.5],
        [195.05, 14.4], [195.3, 14.29], [195.55, 14.24], [195.8, 14.25], [196.05, 14.21]
      ],
      "noise_figure_db": [[191.3, 4.5], [194, 4.4], [196.05, 5.0]],
      "limit_dbm": 19.25,
      "fade_db_per_year": {"low": 0, "high": 0.02}
    }
  },
  "filters": {
    "eq": {
      "loss_db": [
        [191.3, 1.06], [191.55, 2.58], [191.8, 3.13], [192.05, 3.35], [192.3, 3.47],
        [192.55, 3.38], [192.8, 2.96], [193.05, 2.61], [193.3, 2.95], [193.55, 3.8],
        [193.8, 4.52], [194.05, 4.65], [194.3, 4.4], [194.55, 4.16], [194.8, 3.86],
        [195.05, 3.22], [195.3, 2.19], [195.55, 1.23], [195.8, 0.71], [196.05, 0.32]
      ]
    }
  },
  "seabeds": {
    "shelf": {"repairs_per_1000_km_year": 0.4, "repair_db": {"low": 0.2, "high": 0.5}},
    "ridge": {"repairs_per_1000_km_year": 0.1, "repair_db": {"low": 1, "high": 2.5}},
    "deep": {"repairs_per_1000_km_year": 0.03, "repair_db": {"low": 1.5, "high": 3}}
  },
  "spans": [
    {"name": "West shelf 1", "km": 54, "loss_db": 8.85, "seabed": "shelf", "amplifier": "short"},
    {"name": "West shelf 2", "km": 75, "loss_db": 12.25, "seabed": "shelf", "amplifier": "long"},
    {"name": "West shelf 3", "km": 58, "loss_db": 9.4, "seabed": "shelf", "amplifier": "short"},
    {"name": "West shelf 4", "km": 74, "loss_db": 12.03, "seabed": "shelf", "amplifier": "long"},
    {"name": "West shelf 5", "km": 70, "loss_db": 11.38, "seabed": "shelf", "amplifier": "medium"},
    {"name": "West shelf 6", "km": 56, "loss_db": 9.08, "seabed": "shelf", "amplifier": "short"},
    {"name": "West shelf 7", "km": 50, "loss_db": 8.28, "seabed": "shelf", "amplifier": "short"},
    {"name": "West shelf 8", "km": 62, "loss_db": 10.11, "seabed": "shelf", "amplifier": "medium"},
    {"name": "West basin 1", "km": 74, "loss_db": 12.09, "seabed": "deep", "amplifier": "long"},
    {"name": "West basin 2", "km": 55, "loss_db": 8.99, "seabed": "deep", "amplifier": "long", "filter": "eq"},
    {"name": "West basin 3", "km": 73, "loss_db": 11.94, "seabed": "deep", "amplifier": "long"},
    {"name": "West basin 4", "km": 68, "loss_db": 11.17, "seabed": "deep", "amplifier": "medium"},
    {"name": "West basin 5", "km": 78, "loss_db": 12.64, "seabed": "deep", "amplifier": "long"},
    {"name": "West basin 6", "km": 50, "loss_db": 8.11, "seabed": "deep", "amplifier": "short"},
    {"name": "West basin 7", "km": 67, "loss_db": 10.82, "seabed": "deep", "amplifier": "medium"},
    {"name": "West basin 8", "km": 78, "loss_db": 12.66, "seabed": "deep", "amplifier": "long"},
    {"name": "West basin 9", "km": 56, "loss_db": 9.25, "seabed": "deep", "amplifier": "short"},
    {"name": "West basin 10", "km": 73, "loss_db": 11.79, "seabed": "deep", "amplifier": "long"},
    {"name": "West basin 11", "km": 57, "loss_db": 9.37, "seabed": "deep", "amplifier": "short"},
    {"name": "West basin 12", "km": 53, "loss_db": 8.69, "seabed": "deep", "amplifier": "long", "filter": "eq"},
    {"name": "West basin 13", "km": 61, "loss_db": 9.91, "seabed": "deep", "amplifier": "medium"},
    {"name": "West basin 14", "km": 57, "loss_db": 9.37, "seabed": "deep", "amplifier": "short"},
    {"name": "West basin 15", "km": 80, "loss_db": 12.96, "seabed": "deep", "amplifier": "long"},
    {"name": "West basin 16", "km": 50, "loss_db": 8.18, "seabed": "deep", "amplifier": "short"},
    {"name": "West basin 17", "km": 79, "loss_db": 12.85, "seabed": "deep", "amplifier": "long"},
    {"name": "West basin 18", "km": 70, "loss_db": 11.32, "seabed": "deep", "amplifier": "medium"},
    {"name": "West basin 19", "km": 70, "loss_db": 11.5, "seabed": "deep", "amplifier": "medium"},
    {"name": "West basin 20", "km": 77, "loss_db": 12.48, "seabed": "deep", "amplifier": "long"},
    {"name": "West basin 21", "km": 73, "loss_db": 11.85, "seabed": "deep", "amplifier": "long"},
    {"name": "West basin 22", "km": 55, "loss_db": 9.09, "seabed": "deep", "amplifier": "long", "filter": "eq"},
    {"name": "West basin 23", "km": 66, "loss_db": 10.85, "seabed": "deep", "amplifier": "medium"},
    {"name": "West basin 24", "km": 63, "loss_db": 10.28, "seabed": "deep", "amplifier": "medium"},
    {"name": "West basin 25", "km": 79, "loss_db": 12.87, "seabed": "deep", "amplifier": "long"},
    {"name": "West basin 26", "km": 59, "loss_db": 9.6, "seabed": "deep", "amplifier": "short"},
    {"name": "West basin 27", "km": 78, "loss_db": 12.68, "seabed": "deep", "amplifier": "long"},
    {"name": "West basin 28", "km": 80, "loss_db": 13.0, "seabed": "deep", "amplifier": "long"},
    {"name": "West basin 29", "km": 68, "loss_db": 11.15, "seabed": "deep", "amplifier": "medium"},
    {"name": "West basin 30", "km": 65, "loss_db": 10.55, "seabed": "deep", "amplifier": "medium"},
    {"name": "West basin 31", "km": 75, "loss_db": 12.18, "seabed": "deep", "amplifier": "long"},
    {"name": "West basin 32", "km": 55, "loss_db": 8.93, "seabed": "deep", "amplifier": "long", "filter": "eq"},
    {"name": "West basin 33", "km": 67, "loss_db": 11.0, "seabed": "deep", "amplifier": "medium"},
    {"name": "West basin 34", "km": 74, "loss_db": 12.07, "seabed": "deep", "amplifier": "long"},
    {"name": "West basin 35", "km": 61, "loss_db": 9.88, "seabed": "deep", "amplifier": "medium"},
    {"name": "West basin 36", "km": 71, "loss_db": 11.56, "seabed": "deep", "amplifier": "long"},
    {"name": "West basin 37", "km": 74, "loss_db": 11.97, "seabed": "deep", "amplifier": "long"},
    {"name": "West basin 38", "km": 76, "loss_db": 12.34, "seabed": "deep", "amplifier": "long"},
    {"name": "West basin 39", "km": 65, "loss_db": 10.65, "seabed": "deep", "amplifier": "medium"},
    {"name": "West basin 40", "km": 65, "loss_db": 10.51, "seabed": "deep", "amplifier": "medium"},
    {"name": "West basin 41", "km": 72, "loss_db": 11.79, "seabed": "deep", "amplifier": "long"},
    {"name": "West basin 42", "km": 54, "loss_db": 8.86, "seabed": "deep", "amplifier": "long", "filter": "eq"},
    {"name": "Seamounts 1", "km": 62, "loss_db": 10.15, "seabed": "ridge", "amplifier": "medium"},
    {"name": "Seamounts 2", "km": 55, "loss_db": 9.0, "seabed": "ridge", "amplifier": "short"},
    {"name": "Seamounts 3", "km": 50, "loss_db": 8.25, "seabed": "ridge", "amplifier": "short"},
    {"name": "Seamounts 4", "km": 67, "loss_db": 11.0, "seabed": "ridge", "amplifier": "medium"},
    {"name": "Seamounts 5", "km": 67, "loss_db": 10.87, "seabed": "ridge", "amplifier": "medium"},
    {"name": "Seamounts 6", "km": 66, "loss_db": 10.73, "seabed": "ridge", "amplifier": "medium"},
    {"name": "Seamounts 7", "km": 77, "loss_db": 12.54, "seabed": "ridge", "amplifier": "long"},
    {"name": "Seamounts 8", "km": 64, "loss_db": 10.52, "seabed": "ridge", "amplifier": "medium"},
    {"name": "Seamounts 9", "km": 71, "loss_db": 11.57, "seabed": "ridge", "amplifier": "long"},
    {"name": "Seamounts 10", "km": 55, "loss_db": 8.9, "seabed": "ridge", "amplifier": "long", "filter": "eq"},
    {"name": "Seamounts 11", "km": 75, "loss_db": 12.27, "seabed": "ridge", "amplifier": "long"},
    {"name": "Seamounts 12", "km": 80, "loss_db": 13.08, "seabed": "ridge", "amplifier": "long"},
    {"name": "Seamounts 13", "km": 73, "loss_db": 11.88, "seabed": "ridge", "amplifier": "long"},
    {"name": "Seamounts 14", "km": 54, "loss_db": 8.84, "seabed": "ridge", "amplifier": "short"},
    {"name": "Mid basin 1", "km": 67, "loss_db": 10.86, "seabed": "deep", "amplifier": "medium"},
    {"name": "Mid basin 2", "km": 80, "loss_db": 12.91, "seabed": "deep", "amplifier": "long"},
    {"name": "Mid basin 3", "km": 77, "loss_db": 12.49, "seabed": "deep", "amplifier": "long"},
    {"name": "Mid basin 4", "km": 67, "loss_db": 10.86, "seabed": "deep", "amplifier": "medium"},
    {"name": "Mid basin 5", "km": 66, "loss_db": 10.74, "seabed": "deep", "amplifier": "medium"},
    {"name": "Mid basin 6", "km": 56, "loss_db": 9.13, "seabed": "deep", "amplifier": "long", "filter": "eq"},
    {"name": "Mid basin 7", "km": 61, "loss_db": 9.86, "seabed": "deep", "amplifier": "medium"},
    {"name": "Mid basin 8", "km": 67, "loss_db": 10.94, "seabed": "deep", "amplifier": "medium"},
    {"name": "Mid basin 9", "km": 69, "loss_db": 11.21, "seabed": "deep", "amplifier": "medium"},
    {"name": "Mid basin 10", "km": 69, "loss_db": 11.15, "seabed": "deep", "amplifier": "medium"},
    {"name": "Mid basin 11", "km": 57, "loss_db": 9.35, "seabed": "deep", "amplifier": "short"},
    {"name": "Mid basin 12", "km": 67, "loss_db": 10.94, "seabed": "deep", "amplifier": "medium"},
    {"name": "Mid basin 13", "km": 77, "loss_db": 12.44, "seabed": "deep", "amplifier": "long"},
    {"name": "Mid basin 14", "km": 67, "loss_db": 10.98, "seabed": "deep", "amplifier": "medium"},
    {"name": "Mid basin 15", "km": 76, "loss_db": 12.45, "seabed": "deep", "amplifier": "long"},
    {"name": "Mid basin 16", "km": 50, "loss_db": 8.27, "seabed": "deep", "amplifier": "long", "filter": "eq"},
    {"name": "Mid basin 17", "km": 71, "loss_db": 11.47, "seabed": "deep", "amplifier": "long"},
    {"name": "Mid basin 18", "km": 77, "loss_db": 12.42, "seabed": "deep", "amplifier": "long"},
    {"name": "Mid basin 19", "km": 50, "loss_db": 8.25, "seabed": "deep", "amplifier": "short"},
    {"name": "Mid basin 20", "km": 58, "loss_db": 9.43, "seabed": "deep", "amplifier": "short"},
    {"name": "Mid basin 21", "km": 53, "loss_db": 8.74, "seabed": "deep", "amplifier": "short"},
    {"name": "Mid basin 22", "km": 55, "loss_db": 8.97, "seabed": "deep", "amplifier": "short"},
    {"name": "Mid basin 23", "km": 52, "loss_db": 8.45, "seabed": "deep", "amplifier": "short"},
    {"name": "Mid basin 24", "km": 58, "loss_db": 9.49, "seabed": "deep", "amplifier": "short"},
    {"name": "Mid basin 25", "km": 55, "loss_db": 9.03, "seabed": "deep", "amplifier": "short"},
    {"name": "Mid basin 26", "km": 55, "loss_db": 9.04, "seabed": "deep", "amplifier": "long", "filter": "eq"},
    {"name": "Mid basin 27", "km": 64, "loss_db": 10.48, "seabed": "deep", "amplifier": "medium"},
    {"name": "Mid basin 28", "km": 65, "loss_db": 10.59, "seabed": "deep", "amplifier": "medium"},
    {"name": "Mid basin 29", "km": 50, "loss_db": 8.16, "seabed": "deep", "amplifier": "short"},
    {"name": "Mid basin 30", "km": 60, "loss_db": 9.78, "seabed": "deep", "amplifier": "short"},
    {"name": "Mid basin 31", "km": 56, "loss_db": 9.11, "seabed": "deep", "amplifier": "short"},
    {"name": "Mid basin 32", "km": 58, "loss_db": 9.56, "seabed": "deep", "amplifier": "short"},
    {"name": "Mid basin 33", "km": 66, "loss_db": 10.86, "seabed": "deep", "amplifier": "medium"},
    {"name": "Mid basin 34", "km": 80, "loss_db": 13.02, "seabed": "deep", "amplifier": "long"},
    {"name": "Mid basin 35", "km": 76, "loss_db": 12.46, "seabed": "deep", "amplifier": "long"},
    {"name": "Mid basin 36", "km": 51, "loss_db": 8.26, "seabed": "deep", "amplifier": "long", "filter": "eq"},
    {"name": "Mid basin 37", "km": 54, "loss_db": 8.75, "seabed": "deep", "amplifier": "short"},
    {"name": "Mid basin 38", "km": 80, "loss_db": 12.93, "seabed": "deep", "amplifier": "long"},
    {"name": "Mid basin 39", "km": 72, "loss_db": 11.72, "seabed": "deep", "amplifier": "long"},
    {"name": "Mid basin 40", "km": 63, "loss_db": 10.29, "seabed": "deep", "amplifier": "medium"},
    {"name": "Mid basin 41", "km": 57, "loss_db": 9.42, "seabed": "deep", "amplifier": "short"},
    {"name": "Mid basin 42", "km": 70, "loss_db": 11.46, "seabed": "deep", "amplifier": "medium"},
    {"name": "Mid basin 43", "km": 66, "loss_db": 10.75, "seabed": "deep", "amplifier": "medium"},
    {"name": "Mid basin 44", "km": 66, "loss_db": 10.79, "seabed": "deep", "amplifier": "medium"},
    {"name": "Mid basin 45", "km": 62, "loss_db": 10.15, "seabed": "deep", "amplifier": "medium"},
    {"name": "Mid basin 46", "km": 56, "loss_db": 9.12, "seabed": "deep", "amplifier": "long", "filter": "eq"},
    {"name": "Mid basin 47", "km": 70, "loss_db": 11.39, "seabed": "deep", "amplifier": "medium"},
    {"name": "Mid basin 48", "km": 73, "loss_db": 11.84, "seabed": "deep", "amplifier": "long"},
    {"name": "Mid basin 49", "km": 80, "loss_db": 12.94, "seabed": "deep", "amplifier": "long"},
    {"name": "Mid basin 50", "km": 51, "loss_db": 8.32, "seabed": "deep", "amplifier": "short"},
    {"name": "Mid basin 51", "km": 77, "loss_db": 12.44, "seabed": "deep", "amplifier": "long"},
    {"name": "Mid basin 52", "km": 79, "loss_db": 12.93, "seabed": "deep", "amplifier": "long"},
    {"name": "Mid basin 53", "km": 73, "loss_db": 11.81, "seabed": "deep", "amplifier": "long"},
    {"name": "Mid basin 54", "km": 68, "loss_db": 11.03, "seabed": "deep", "amplifier": "medium"},
    {"name": "Mid basin 55", "km": 50, "loss_db": 8.21, "seabed": "deep", "amplifier": "short"},
    {"name": "Mid basin 56", "km": 56, "loss_db": 9.07, "seabed": "deep", "amplifier": "long", "filter": "eq"},
    {"name": "Mid basin 57", "km": 76, "loss_db": 12.3, "seabed": "deep", "amplifier": "long"},
    {"name": "Mid basin 58", "km": 78, "loss_db": 12.69, "seabed": "deep", "amplifier": "long"},
    {"name": "Mid basin 59", "km": 55, "loss_db": 9.07, "seabed": "deep", "amplifier": "short"},
    {"name": "Mid basin 60", "km": 77, "loss_db": 12.61, "seabed": "deep", "amplifier": "long"},
    {"name": "Mid basin 61", "km": 72, "loss_db": 11.74, "seabed": "deep", "amplifier": "long"},
    {"name": "Fracture zone 1", "km": 51, "loss_db": 8.34, "seabed": "ridge", "amplifier": "short"},
    {"name": "Fracture zone 2", "km": 61, "loss_db": 9.88, "seabed": "ridge", "amplifier": "medium"},
    {"name": "Fracture zone 3", "km": 68, "loss_db": 11.11, "seabed": "ridge", "amplifier": "medium"},
    {"name": "Fracture zone 4", "km": 63, "loss_db": 10.3, "seabed": "ridge", "amplifier": "medium"},
    {"name": "Fracture zone 5", "km": 53, "loss_db": 8.6, "seabed": "ridge", "amplifier": "long", "filter": "eq"},
    {"name": "Fracture zone 6", "km": 71, "loss_db": 11.54, "seabed": "ridge", "amplifier": "long"},
    {"name": "Fracture zone 7", "km": 66, "loss_db": 10.76, "seabed": "ridge", "amplifier": "medium"},
    {"name": "Fracture zone 8", "km": 60, "loss_db": 9.82, "seabed": "ridge", "amplifier": "short"},
    {"name": "Fracture zone 9", "km": 62, "loss_db": 10.2, "seabed": "ridge", "amplifier": "medium"},
    {"name": "Fracture zone 10", "km": 50, "loss_db": 8.13, "seabed": "ridge", "amplifier": "short"},
    {"name": "Fracture zone 11", "km": 77, "loss_db": 12.49, "seabed": "ridge", "amplifier": "long"},
    {"name": "Fracture zone 12", "km": 68, "loss_db": 11.14, "seabed": "ridge", "amplifier": "medium"},
    {"name": "East basin 1", "km": 60, "loss_db": 9.79, "seabed": "deep", "amplifier": "short"},
    {"name": "East basin 2", "km": 58, "loss_db": 9.51, "seabed": "deep", "amplifier": "short"},
    {"name": "East basin 3", "km": 56, "loss_db": 9.14, "seabed": "deep", "amplifier": "long", "filter": "eq"},
    {"name": "East basin 4", "km": 67, "loss_db": 10.89, "seabed": "deep", "amplifier": "medium"},
    {"name": "East basin 5", "km": 78, "loss_db": 12.75, "seabed": "deep", "amplifier": "long"},
    {"name": "East basin 6", "km": 67, "loss_db": 10.92, "seabed": "deep", "amplifier": "medium"},
    {"name": "East basin 7", "km": 67, "loss_db": 10.87, "seabed": "deep", "amplifier": "medium"},
    {"name": "East basin 8", "km": 73, "loss_db": 11.79, "seabed": "deep", "amplifier": "long"},
    {"name": "East basin 9", "km": 54, "loss_db": 8.77, "seabed": "deep", "amplifier": "short"},
    {"name": "East basin 10", "km": 79, "loss_db": 12.85, "seabed": "deep", "amplifier": "long"},
    {"name": "East basin 11", "km": 58, "loss_db": 9.53, "seabed": "deep", "amplifier": "short"},
    {"name": "East basin 12", "km": 69, "loss_db": 11.24, "seabed": "deep", "amplifier": "medium"},
    {"name": "East basin 13", "km": 52, "loss_db": 8.49, "seabed": "deep", "amplifier": "long", "filter": "eq"},
    {"name": "East basin 14", "km": 60, "loss_db": 9.72, "seabed": "deep", "amplifier": "short"},
    {"name": "East basin 15", "km": 57, "loss_db": 9.39, "seabed": "deep", "amplifier": "short"},
    {"name": "East basin 16", "km": 69, "loss_db": 11.3, "seabed": "deep", "amplifier": "medium"},
    {"name": "East basin 17", "km": 72, "loss_db": 11.8, "seabed": "deep", "amplifier": "long"},
    {"name": "East basin 18", "km": 54, "loss_db": 8.86, "seabed": "deep", "amplifier": "short"},
    {"name": "East basin 19", "km": 74, "loss_db": 11.96, "seabed": "deep", "amplifier": "long"},
    {"name": "East basin 20", "km": 51, "loss_db": 8.34, "seabed": "deep", "amplifier": "short"},
    {"name": "East basin 21", "km": 62, "loss_db": 10.19, "seabed": "deep", "amplifier": "medium"},
    {"name": "East basin 22", "km": 75, "loss_db": 12.13, "seabed": "deep", "amplifier": "long"},
    {"name": "East basin 23", "km": 51, "loss_db": 8.33, "seabed": "deep", "amplifier": "long", "filter": "eq"},
    {"name": "East basin 24", "km": 69, "loss_db": 11.26, "seabed": "deep", "amplifier": "medium"},
    {"name": "East basin 25", "km": 79, "loss_db": 12.82, "seabed": "deep", "amplifier": "long"},
    {"name": "East basin 26", "km": 68, "loss_db": 11.09, "seabed": "deep", "amplifier": "medium"},
    {"name": "East basin 27", "km": 68, "loss_db": 11.0, "seabed": "deep", "amplifier": "medium"},
    {"name": "East basin 28", "km": 58, "loss_db": 9.45, "seabed": "deep", "amplifier": "short"},
    {"name": "East basin 29", "km": 59, "loss_db": 9.65, "seabed": "deep", "amplifier": "short"},
    {"name": "East basin 30", "km": 79, "loss_db": 12.76, "seabed": "deep", "amplifier": "long"},
    {"name": "East basin 31", "km": 78, "loss_db": 12.64, "seabed": "deep", "amplifier": "long"},
    {"name": "East basin 32", "km": 75, "loss_db": 12.11, "seabed": "deep", "amplifier": "long"},
    {"name": "East basin 33", "km": 52, "loss_db": 8.42, "seabed": "deep", "amplifier": "long", "filter": "eq"},
    {"name": "East basin 34", "km": 71, "loss_db": 11.46, "seabed": "deep", "amplifier": "long"},
    {"name": "East basin 35", "km": 63, "loss_db": 10.2, "seabed": "deep", "amplifier": "medium"},
    {"name": "East basin 36", "km": 78, "loss_db": 12.74, "seabed": "deep", "amplifier": "long"},
    {"name": "East basin 37", "km": 56, "loss_db": 9.11, "seabed": "deep", "amplifier": "short"},
    {"name": "East shelf 1", "km": 68, "loss_db": 11.06, "seabed": "shelf", "amplifier": "medium"},
    {"name": "East shelf 2", "km": 53, "loss_db": 8.67, "seabed": "shelf", "amplifier": "short"},
    {"name": "East shelf 3", "km": 71, "loss_db": 11.51, "seabed": "shelf", "amplifier": "long"},
    {"name": "East shelf 4", "km": 73, "loss_db": 11.95, "seabed": "shelf", "amplifier": "long"},
    {"name": "East shelf 5", "km": 63, "loss_db": 10.36, "seabed": "shelf", "amplifier": "medium"},
    {"name": "East shelf 6", "km": 53, "loss_db": 8.74, "seabed": "shelf", "amplifier": "long", "filter": "eq"}
  ]
}
