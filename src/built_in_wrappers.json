[
  {
    "program": "timeout",
    "options": {
      "-k --kill-after": "kill_after",
      "-s --signal": "signal",
      "-f --foreground": "child_only",
      "--preserve-status -p --verbose -v": "flag"
    },
    "operands": ["timeout"],
    "zero_disables": true,
    "reach": "own_group",
    "acts_as_gnu_timeout": true,
    "clock_starts_with_child": true
  }
]
