{
  "length_m": 18,
  "gauge_range_ue": [-500, 500],
  "gauges": [
    {"column": "west", "limits_ue": [-150, 310]},
    {"column": "east", "limits_ue": [-150, 310]}
  ],
  "trucks": {
    "tipper": {"axle_loads_kn": [65, 95, 95], "axle_spacings_m": [3.8, 1.35]}
  },
  "crossings": [
    {"file": "north1.csv", "truck": "tipper", "lane": "north"},
    {"file": "north2.csv", "truck": "tipper", "lane": "north"},
    {"file": "south1.csv", "truck": "tipper", "lane": "south"},
    {"file": "south2.csv", "truck": "tipper", "lane": "south"}
  ]
}
