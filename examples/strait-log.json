{
  "age_years": 17.5,
  "repairs": [{"span": 3, "db": 2.4}, {"span": 1, "db": 0.4}, {"span": 1, "db": 0.3}],
  "sold": [
    {"wavelength": 5, "gbps": 800, "to_year": 25},
    {"wavelength": 1, "gbps": 800, "to_year": 22},
    {"wavelength": 4, "gbps": 800, "to_year": 19},
    {"wavelength": 2, "gbps": 800, "to_year": 15},
    {"wavelength": 1, "gbps": 600, "to_year": 10},
    {"wavelength": 6, "gbps": 600, "to_year": 20}
  ]
}
