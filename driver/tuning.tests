fn oscillator(channel: Frequency, side: Side) -> Int { Tuning.new(channel, side, :low).oscillator }

test oscillator {
  402_500_000, :above => 402_800_000
  402_500_000, :below => 402_200_000

  // The whistle at 403 MHz is dodged from its first hertz to its last.
  402_659_999, :above => 402_959_999
  402_660_000, :above => 403_110_000
  402_740_000, :above => 403_190_000
  402_740_001, :above => 403_040_001
  403_300_000, :below => 402_850_000
}

test "four attempts put the oscillator in four places" {
  places = [0, 1, 2, 3, 4].map(n => Tuning.for_attempt(402_100_000, :above, :low, n).oscillator)
  expect places == [402_400_000, 401_800_000, 402_550_000, 401_650_000, 402_400_000]
}
