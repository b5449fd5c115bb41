// The time that's saved with a submission or a decision, and shown to its business.
//
// `tx.now` won't do. When the clock goes back by up to a minute, it stays at the time of the whole
// store's last change, which would tell a business when another had submitted a template.

pub fn now() -> Moment { Clock.now().round_down(1ms) }

// Whether this could be what `now` returned, during a change whose `tx.now` is `change_time`.
pub fn is_current(at: Moment, change_time: Moment) -> Bool {
  change_time - 1m <= at <= change_time + 1m
}
