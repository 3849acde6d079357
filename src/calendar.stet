// Which dates can be recorded.
import error
import time { Date }

// Sites have no time zones, so a date counts as begun once it has anywhere. That's first at UTC+14.
fn has_begun(day: Date, now: Moment) -> Bool { day <= time.date(now + 14h) }

// Fails with 400 for a date that's yet to come. A check with such a date would stay its trap's
// latest, and hide every real one until then. A treatment would answer catches too soon.
pub fn refuse_future(field: Str, day: Date) {
  begun = if has_begun(day, Clock.now()) { some(day) } else { none }
  _ = error.check_field(field, begun, "can't be in the future")
}
