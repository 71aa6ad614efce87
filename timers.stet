// When the items that wait together under a key become due.

// The time at which a timer runs out. It's counted from the epoch so that, unlike a Moment, it can
// be later than any time that a caller can pass in.
pub data Expiry { since_epoch: Duration }

Expiry is Ordered

// This stands for a timer that isn't set, since it's well past the last Moment. An optional would
// make every key larger and every add slower.
const no_expiry = Expiry { since_epoch: Duration.from_seconds(Int.max_value()) }

fn Expiry.at(time: Moment) -> Expiry { Expiry { since_epoch: time - Moment.epoch() } }

fn Expiry.after(start: Moment, wait: Duration) -> Expiry {
  Expiry { since_epoch: Expiry.at(start).since_epoch + wait }
}

// An expiry that's past the last Moment gives that Moment.
fn Expiry.moment(self) -> Moment { Moment.epoch() + @since_epoch }

// When some items reach the age limit, and when their key goes quiet.
pub data Timers { aged_at: Expiry, quiet_at: Expiry }

// Starts the timers for an item that arrives at `now`. With no quiet time, it never goes quiet.
pub fn Timers.start(now: Moment, max_age: Duration, quiet_time: Duration?) -> Timers {
  quiet_at = if quiet_time is some(wait) { Expiry.after(now, wait) } else { no_expiry }
  Timers { aged_at: Expiry.after(now, max_age), quiet_at }
}

// Items that wait together are as old as the earliest of them, and quiet only after the latest.
pub fn Timers.joined(self, other: Timers) -> Timers {
  Timers { aged_at: min(@aged_at, other.aged_at), quiet_at: max(@quiet_at, other.quiet_at) }
}

pub fn Timers.deadline(self) -> Moment { min(@aged_at, @quiet_at).moment() }

pub fn Timers.is_quiet(self, now: Moment) -> Bool { @quiet_at <= Expiry.at(now) }
