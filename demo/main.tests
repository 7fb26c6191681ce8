import system { FakeLog, FakeStdout }

test "the demo's ladder starts with no round trips, and ends up even and well traveled" {
  set_time_limit(120s)

  var stdout = FakeStdout.new()
  code = with Console = edit stdout, Log = FakeLog.new() { main() }
  expect code == 0
  lines = stdout.out.utf8_lossy().lines().map(line => line.words().map(word => Text(word)))
  expect lines[1][..2].join(" ") == "16 0"

  frozen_round = lines[tuning_rounds + frozen_rounds]
  expect frozen_round[1].to_int() is some(trips) and trips > 40
  expect frozen_round[2..copies + 1].all(rate => rate.to_int() is some(40..=65))
  expect frozen_round[copies + 1..].join(" ") == "about 17 copies"
}
