{
  "length_m": 18,
  "gauge_range_ue": [-500, 500],
  "trucks": {
    "van": {"axle_loads_kn": [45, 80], "axle_spacings_m": [4.2]},
    "tipper": {"axle_loads_kn": [65, 95, 95], "axle_spacings_m": [3.8, 1.35]}
  },
  "crossings": [
    {"file": "run1.csv", "truck": "tipper"},
    {"file": "run2.csv", "truck": "tipper"},
    {"file": "run3.csv", "truck": "van"},
    {"file": "run4.csv", "truck": "van"}
  ]
}
