{"databases": [
  {
    "customer": "acme", "name": "orders",
    "full": [
      {"file": "acme/full-1", "size": 900000, "time": "2026-12-01T00:00:00Z", "position": 100}
    ],
    "incremental": [
      {"file": "acme/inc-1", "size": 40000, "time": "2026-12-05T00:00:00Z", "position": 500,
       "parent": "acme/full-1"}
    ],
    "log": [
      {"file": "acme/log-1", "size": 16000, "time": "2026-12-03T00:00:00Z", "start": 0, "end": 300},
      {"file": "acme/log-2", "size": 16000, "time": "2026-12-06T00:00:00Z", "start": 300, "end": 600},
      {"file": "acme/log-3", "size": 16000, "time": "2026-12-09T00:00:00Z", "start": 600, "end": 900}
    ]
  },
  {
    "customer": "birch", "name": "shop", "created": "2026-12-06T00:00:00Z",
    "full": [
      {"file": "birch/full-1", "size": 70000, "time": "2026-12-06T00:00:00Z", "position": 0}
    ],
    "incremental": [
      {"file": "birch/inc-1", "size": 5000, "time": "2026-12-08T00:00:00Z", "position": 80,
       "parent": "birch/full-1"}
    ],
    "log": [
      {"file": "birch/log-1", "size": 2000, "time": "2026-12-07T00:00:00Z", "start": 0, "end": 40},
      {"file": "birch/log-2", "size": 2000, "time": "2026-12-08T00:00:00Z", "start": 40, "end": 80},
      {"file": "birch/log-3", "size": 2000, "time": "2026-12-09T00:00:00Z", "start": 80, "end": 120}
    ]
  }
]}
