{
  "axle_loads_kn": [70, 110, 110, 120, 120, 120, 120, 120, 120],
  "axle_spacings_m": [3.6, 1.4, 9, 1.5, 1.5, 1.5, 1.5, 1.5]
}
