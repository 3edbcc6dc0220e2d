expect parse_attempts("3") == 2 and parse_retries("3") == 3
expect parse_attempts("1") == 0 and parse_retries("0") == 0
expect parse_attempts(each("0", "-1", "inf", "Forever")) == unlimited
expect parse_retries(each("", "-2", "1.5", "many")) is none

expect parse_backoff("1.5") == 1500 and parse_backoff("1.001") == 1001
expect parse_backoff(each("0.5", "-2", "x", "1e300")) is none

test "pauses grow by the backoff, up to the longest" {
  policy = Policy { delay: 10s, backoff: 2000, max_delay: 50s }
  expect [0, 1, 2, 3, 4, 5].map(count => policy.total_pause(count))
    == [0s, 10s, 30s, 70s, 120s, 170s]
  expect Policy { delay: 10s, max_delay: 3s }.total_pause(2) == 6s
}

test "any number of retries is added up at once" {
  expect Policy { delay: 1ms, backoff: each(1000, 1001, Int.max_value()) }.total_pause(unlimited)
    == durations.forever
  expect Policy { backoff: 2000 }.total_pause(unlimited) == 0s
}
