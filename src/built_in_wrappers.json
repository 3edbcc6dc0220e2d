[
  {
    "program": "timeout",
    "options": {
      "-k --kill-after": "kill_after",
      "-s --signal": "signal",
      "--foreground -f --preserve-status -p --verbose -v": "flag"
    },
    "operands": ["timeout"],
    "zero_disables": true
  }
]
