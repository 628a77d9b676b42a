{
  "name": "Alder Coast (made up)",
  "p_wave_km_per_second": 6.0,
  "s_wave_km_per_second": 3.5,
  "required_detections": 4,
  "detection_range_km": 130,
  "processing_seconds": 1.5,
  "silent_after_seconds": 10,
  "grid": {
    "north": 46.1, "south": 43.1, "west": -124.6, "east": -120.4,
    "rows": 13, "columns": 13, "depth_km": 10
  },
  "zones": [
    {
      "name": "Offshore", "weight": 1, "reach_km": 200,
      "outline": [
        { "latitude": 46.1, "longitude": -124.6 },
        { "latitude": 46.1, "longitude": -123.6 },
        { "latitude": 43.1, "longitude": -123.9 },
        { "latitude": 43.1, "longitude": -124.6 }
      ]
    },
    {
      "name": "Valley Fault", "weight": 2, "reach_km": 90,
      "outline": [
        { "latitude": 45.9, "longitude": -122.6 },
        { "latitude": 45.5, "longitude": -122 },
        { "latitude": 44, "longitude": -123.9 },
        { "latitude": 44.4, "longitude": -124.3 }
      ]
    }
  ],
  "cities": [
    { "name": "Port Alder", "latitude": 44.62, "longitude": -123.72, "population": 40000 },
    { "name": "Cedar Falls", "latitude": 45.62, "longitude": -122.35, "population": 600000 },
    { "name": "Marrow Bay", "latitude": 43.55, "longitude": -123.55, "population": 9000 },
    { "name": "Kiln Ridge", "latitude": 44.15, "longitude": -121.45, "population": 2000 }
  ],
  "stations": [
    { "code": "ALDR", "latitude": 44.88, "longitude": -123.95, "allowed_delay_seconds": 1.0 },
    { "code": "BLUF", "latitude": 45.45, "longitude": -123.9, "allowed_delay_seconds": 1.0 },
    { "code": "CAPE", "latitude": 45.95, "longitude": -123.75, "allowed_delay_seconds": 1.0 },
    { "code": "DUNE", "latitude": 44.2, "longitude": -124.05, "allowed_delay_seconds": 1.0 },
    { "code": "ELKH", "latitude": 43.75, "longitude": -124.1, "allowed_delay_seconds": 1.0 },
    { "code": "FERN", "latitude": 43.25, "longitude": -124.0, "allowed_delay_seconds": 1.0 },
    { "code": "GLEN", "latitude": 45.75, "longitude": -123.1, "allowed_delay_seconds": 1.0 },
    { "code": "HAWK", "latitude": 45.2, "longitude": -123.25, "allowed_delay_seconds": 1.0 },
    { "code": "IRON", "latitude": 44.6, "longitude": -123.1, "allowed_delay_seconds": 1.0 },
    { "code": "JUNO", "latitude": 44.0, "longitude": -123.3, "allowed_delay_seconds": 1.0 },
    { "code": "KELP", "latitude": 43.35, "longitude": -123.1, "allowed_delay_seconds": 1.0 },
    { "code": "LARK", "latitude": 45.95, "longitude": -122.3, "allowed_delay_seconds": 1.0 },
    { "code": "MILL", "latitude": 45.3, "longitude": -122.55, "allowed_delay_seconds": 1.0 },
    { "code": "NOOK", "latitude": 44.85, "longitude": -122.45, "allowed_delay_seconds": 1.0 },
    { "code": "OPAL", "latitude": 44.25, "longitude": -122.6, "allowed_delay_seconds": 1.0 },
    { "code": "PINE", "latitude": 43.7, "longitude": -122.55, "allowed_delay_seconds": 1.0 },
    { "code": "QUAY", "latitude": 43.2, "longitude": -122.3, "allowed_delay_seconds": 1.0 },
    { "code": "REED", "latitude": 45.7, "longitude": -121.6, "allowed_delay_seconds": 1.0 },
    { "code": "SAGE", "latitude": 45.15, "longitude": -121.7, "allowed_delay_seconds": 1.0 },
    { "code": "TARN", "latitude": 44.55, "longitude": -121.8, "allowed_delay_seconds": 1.0 },
    { "code": "UTE", "latitude": 43.9, "longitude": -121.85, "allowed_delay_seconds": 1.0 },
    { "code": "VALE", "latitude": 43.4, "longitude": -121.55, "allowed_delay_seconds": 1.0 },
    { "code": "WREN", "latitude": 45.5, "longitude": -120.9, "allowed_delay_seconds": 2.0 },
    { "code": "YEW", "latitude": 44.75, "longitude": -120.95, "allowed_delay_seconds": 2.0 },
    { "code": "ZINC", "latitude": 43.95, "longitude": -120.9, "allowed_delay_seconds": 2.0 }
  ]
}
