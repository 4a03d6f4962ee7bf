// A packet from a balloon on `real`, with the chip tuned 1 kHz too high.
fn heard(sequence: u32, starts_at: Duration, real: Frequency, side: Side) -> (Frame, Tuning) {
  offset: i16 = if side is :above { 1_000 } else { -1_000 }
  sent = Packet { id: 1, sequence, payload: [0; 16] }
  (Frame { packet: sent, starts_at, offset }, Tuning(real + 1_000, side, :low))
}

fn Track.hear(edit self, sequence: u32, time: Duration, real: Frequency = 402_100_000) {
  (frame, tuned) = heard(sequence, time, real, :below)
  self = @after(frame, tuned, 2s)
}

fn first_heard() -> Track {
  (frame, tuned) = heard(10, 10s, 402_100_000, :above)
  Track(frame, tuned)
}

test "a second packet from the other side gives the period and the frequency" {
  var track = first_heard()
  expect track.last_frequency() == 402_100_000
  track.hear(13, 13_600ms, 402_100_050)
  expect track.period == 1200ms
  expect track.carrier == Carrier { frequency: 402_100_050, drift_per_minute: 0 }
}

test "a steady drift is learned, and the tuning leads it" {
  var track = first_heard()
  for n in 11..=100 { track.hear(u32(n), 1s * n, 402_100_000 - 50 * (n - 10)) }
  expect track.carrier is some(carrier) and (carrier.drift_per_minute + 3_000).abs() <= 15
  expect (track.aim(160s, 0).oscillator - (402_092_500 - 300_000)).abs() <= 15
  expect track.aim(160s, 1).side == :above
}

test "jitter is smoothed, but a new period is taken at once" {
  var track = first_heard()
  track.hear(11, 11s)
  track.hear(12, 12_001ms)
  expect track.period == 1_000_250us
  track.hear(13, 12_501ms)
  expect track.period == 500ms
}

test "an impossible period isn't believed" {
  var track = first_heard()
  (sequence, time) = each((u32(11), 10m), (u32(4_000_000_000), 11s), (u32(11), 10s), (u32(11), 9s))
  track.hear(sequence, time)
  expect track.period is none
}

test "a restart forgets the period and the frequency" {
  var track = first_heard()
  track.hear(11, 11s)
  track.hear(each(u32(0), u32(11)), 12s)
  expect track.period is none and track.carrier is none
}

test "a frequency that jumps has to be confirmed again" {
  var track = first_heard()
  track.hear(11, 11s)
  track.hear(12, 12s, 402_400_000)
  expect track.period == 1s and track.carrier is none
}

test "a frequency has to be confirmed again after a silence of over ten minutes" {
  (period, bursts, is_kept) = each((1s, 600, true), (1s, 601, false), (601s, 1, true))
  var track = first_heard()
  track.hear(11, 10s + period)
  track.hear(u32(11 + bursts), track.heard_at + period * bursts)
  expect (track.carrier is not none) == is_kept
}

// Whether a balloon that sends each second keeps its frequency, if a packet is that late.
fn keeps_its_frequency(bursts: Int, late: Duration) -> Bool {
  var track = first_heard()
  track.hear(11, 11s)
  track.hear(u32(11 + bursts), 11s + 1s * bursts + late)
  track.carrier is not none
}

test keeps_its_frequency {
  1, 15ms    => true
  1, 16ms    => false
  1, -16ms   => false
  1, 600s    => false
  100, 500ms => true
  100, 501ms => false
}

test "a packet has to be on time even if the period is too long to be believed yet" {
  (time, is_kept) = each((16s, true), (20s, false))
  var track = first_heard()
  track.hear(11, 13s)
  expect track.period is none and track.carrier is not none
  track.hear(12, time)
  expect (track.carrier is not none) == is_kept
}
