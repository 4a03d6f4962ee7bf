// Keeps the chip tuned and locked, and decodes what it hears.
import ../radio { Block, Radio }
import ./bands { Bands }
import ./decoder { Decoded, Decoder }
import ./tuning { Tuning }

// A gap means that the chip's queue overflowed, because it wasn't read in time.
pub data Accepted { decoded: Decoded, ends_at: Duration, follows_gap: Bool }

pub type Receiver { bands: Bands, decoder: Decoder, locked_to: Tuning? }

pub fn Receiver.new() -> Receiver {
  Receiver { bands: Bands(), decoder: Decoder(), locked_to: none }
}

pub fn Receiver.is_on(self, wanted: Tuning) -> Bool { @locked_to == wanted }

// Returns whether the oscillator locked. The chip then queues samples until they're listened to.
pub fn Receiver.tune(edit self, wanted: Tuning) -> Bool {
  claim @locked_to == if result { some(wanted) } else { none }
  claim result
    == (old @locked_to == wanted or (Radio.tune called and last Radio.lock returned :locked))

  if @is_on(wanted) { return true }
  @decoder = Decoder()
  is_locked = @bands.lock_onto(wanted)
  @locked_to = if is_locked { wanted } else { none }
  is_locked
}

// Listens for one block. Returns none if the oscillator didn't lock, or didn't stay locked.
pub fn Receiver.listen(edit self, wanted: Tuning) -> Accepted? {
  claim before Decoder.push(_, block) {
    last read_if_locked returned some(checked) and block == checked
  }

  claim (result is not none) == (last read_if_locked returned some(_))
  claim if result is some(accepted) {
    last Decoder.push returned decoded and accepted.decoded == decoded
  }

  // Once the lock is lost, nothing is read until a retune has emptied the queue and locked again.
  claim @locked_to == if result is none { none } else { some(wanted) }
  claim before Radio.read() {
    old @locked_to == wanted or (Radio.tune called and last Radio.lock returned :locked)
  }

  // What's heard is heard on the tuning that was asked for.
  claim before Radio.tune(oscillator, _, filter) {
    oscillator == wanted.oscillator and filter == wanted.filter
  }

  if not @tune(wanted) { return none }
  block = read_if_locked() else {
    @locked_to = none
    return none
  }

  follows_gap = @decoder.has_gap_before(block)
  Accepted {
    decoded: @decoder.push(block),
    ends_at: block.starts_at + radio.block_time,
    follows_gap,
  }
}

// The lock detector latches, so one reading after the block has arrived covers all of its samples.
fn read_if_locked() -> Block? {
  claim before Radio.lock() { Radio.read.calls.size == 1 }
  claim Radio.read.calls.size == 1 and Radio.lock.calls.size == 1 and Radio.tune never called
  claim (result is not none) == (Radio.lock returned :locked)
  claim if result is some(block) { last Radio.read returned taken and block == taken }

  block = Radio.read()
  if Radio.lock() is :locked { block } else { none }
}
