fn mistake_in(fields: Str) -> Text {
  _ = parse("[\{\"program\": \"guard\", {fields}}]") catch e { return "{e}" }
  "none"
}

expect built_in().map(description => description.program) == ["timeout"]

test "a mistake in a description is refused" {
  expect mistake_in(`"options": {"-t": "timeout"}, "units": {"timeout": "m"}`) == "none"
  expect mistake_in(`"options": {"t": "timeout"}`) == `guard: "t" isn't an option's name`
  expect mistake_in(`"options": {"-t": "timeout", "-v -t": "flag"}`)
    == "guard: -t is described twice"
  expect mistake_in(`"operands": ["flag"]`) == "guard: an operand can't be a flag"
  expect mistake_in(`"defaults": {"timeot": "5"}`) == `guard: "timeot" isn't a role`
  expect mistake_in(`"operands": ["attempts"], "defaults": {"retries": "2"}`)
    == "guard: it can't have both attempts and retries"
  expect mistake_in(`"operand": ["timeout"]`).contains("operand")
  expect mistake_in(`"operands": ["deadline"]`).contains("operands[0]")
}
