// The settings that `new` refuses, and what it says about them.
import shedqueue { Settings, SettingsError, ShedQueue }
import ./helpers { usual, with_capacity }

test "settings that make no sense are refused" {
  expect ShedQueue<Int>.new(with_capacity(each(0, -1))) fails :no_capacity
  expect ShedQueue<Int>.new(Settings { ..usual, target: -1us }) fails :negative_target
  expect ShedQueue<Int>.new(Settings { ..usual, interval: each(0s, -1s) }) fails :no_interval
  expect ShedQueue<Int>.new(Settings { ..usual, timeout: each(0s, -1s) }) fails :no_timeout

  overload_timeout = each(-1us, 0s, 500ms + 1us, 501ms)
  expect ShedQueue<Int>.new(Settings { ..usual, overload_timeout }) fails :bad_overload_timeout
}

test "if several settings are bad, the error names the first" {
  var settings = Settings {
    capacity: 0,
    target: -1ms,
    interval: 0s,
    timeout: 0s,
    overload_timeout: 0s,
  }

  expect ShedQueue<Int>.new(settings) fails :no_capacity
  settings.capacity = 4
  expect ShedQueue<Int>.new(settings) fails :negative_target
  settings.target = 0s
  expect ShedQueue<Int>.new(settings) fails :no_interval
  settings.interval = 100ms
  expect ShedQueue<Int>.new(settings) fails :no_timeout
  settings.timeout = 500ms
  expect ShedQueue<Int>.new(settings) fails :bad_overload_timeout
  settings.overload_timeout = 500ms
  expect ShedQueue<Int>.new(settings) succeeds
}

test "each SettingsError's message names its setting, and says what it may be" {
  expect SettingsError.all.map(error => "{error.name}: {error}") == [
    "no_capacity: capacity must be at least 1",
    "negative_target: target can't be negative",
    "no_interval: interval must be more than zero",
    "no_timeout: timeout must be more than zero",
    "bad_overload_timeout: overload_timeout must be more than zero, and at most timeout",
  ]
}
