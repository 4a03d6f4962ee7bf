// When the grace ends, after restarts at those times.
fn grace_after(times: List<Duration>, now: Duration) -> Duration? {
  var restarts = Restarts()
  for time in times { restarts.record(time) }
  restarts.grace_ends_at(now)
}

test grace_after {
  [], 100s                       => none
  [100s], 120s                   => none
  [100s, 101s], 101s             => 110s
  [100s, 160s, 220s], 280s       => 110s
  [100s, 160s, 220s], 280_001ms  => none
  [100s, 101s, 161_001ms], 162s  => none
  [100s, 101s, 200s, 205s], 205s => 210s
}
