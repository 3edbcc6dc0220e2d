[
  {
    "program": "retry",
    "options": { "-n": "attempts", "-d": "delay" },
    "defaults": { "attempts": "3", "delay": "10" }
  }
]
