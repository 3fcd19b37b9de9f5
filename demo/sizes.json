{
  "acme/full-1": 900000, "acme/inc-1": 40000,
  "acme/log-1": 16000, "acme/log-2": 16000, "acme/log-3": 16000,
  "birch/full-1": 70000, "birch/inc-1": 5000,
  "birch/log-1": 2000, "birch/log-2": 512, "birch/log-3": 2000
}
