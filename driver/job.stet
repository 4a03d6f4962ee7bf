// What the receiver does from one decision until the next.
import ./account { Reason }
import ./packet { Identity }
import ./schedule { Request }
import ./tuning { Tuning }

pub data Job {
  task: Task,
  tuning: Tuning,
  until: Duration,
  outcome: Reason = :silent,  // What a served burst's account will say if no packet comes.
  reached: Duration = 0s,     // How far in time the listening has got.
}

pub type Task =
  | serve(Request)   // Listens for a tracked balloon's predicted burst, until its window closes.
  | catch_late       // Tries for a tracked balloon's burst that has just been written off.
  | watch(Watching)  // Listens for a watched balloon's burst.
  | spare            // Uses the time until a burst, for a dwell or to be tuned for that burst.

// The listening lags the clock after a pause, so a burst that's over may still be in the queue.
pub data Watching { id: Identity, is_over: Bool, is_read: Bool }

pub fn Job.served(self) -> Request? {
  if @task is :serve(request) { request } else { none }
}

// The watched balloon whose burst has the receiver.
pub fn Job.watched(self) -> Identity? {
  if @task is :watch(burst) and not burst.is_over { burst.id } else { none }
}

pub fn Job.is_for_a_tracked_burst(self) -> Bool { @task is :serve(_) | :catch_late }

// Whether a burst would be lost if the job were cut short.
pub fn Job.is_for_a_burst(self) -> Bool {
  match @task {
    :serve(_) | :catch_late => true
    :watch(burst) => not burst.is_read
    :spare => false
  }
}
