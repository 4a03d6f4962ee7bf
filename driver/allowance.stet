// Limits the claims that a balloon makes to have its period learned. Each packet gives it a new
// allowance, and the search's claims don't count.
import ./packet { Identity }

// It may begin a claim until its claims add up to this, whatever they have cost the others.
const free_time = 10s

// After that, it stops once it has taken this many bursts from any one of them.
const most_bursts = 10

pub type Allowance {
  pub readonly time_claimed: Duration = 0s,
  pub readonly bursts_taken: Map<Identity, Size> = Map(),
}

pub fn Allowance.new() -> Allowance { Allowance {} }

pub fn Allowance.has_room(self) -> Bool {
  @time_claimed < free_time or @bursts_taken.all((_, count) => count < most_bursts)
}

pub fn Allowance.spend(edit self, time: Duration) { @time_claimed += time }

// Gives back what was left of a claim that was cut short.
pub fn Allowance.refund(edit self, time: Duration) { @time_claimed -= time }

pub fn Allowance.record_taken(edit self, victim: Identity, count: Size) {
  @bursts_taken.get_or_insert(victim, 0) += count
}

// What was taken from a balloon that's no longer followed doesn't count.
pub fn Allowance.forget(edit self, victim: Identity) { _ = @bursts_taken.swap_remove(victim) }
