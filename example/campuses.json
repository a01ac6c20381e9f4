[
  { "name": "jimma", "url": "https://jimma.example/oai", "since": "2026-01-01", "cap": 3 },
  { "name": "gondar", "url": "https://gondar.example/oai", "since": "2026-01-01", "cap": 100 },
  {
    "name": "hawassa",
    "url": "https://hawassa.example/oai",
    "since": "2026-07-01",
    "cap": 100,
    "granularity": "second",
    "clock_error_hours": 6,
    "set": "theses"
  }
]
