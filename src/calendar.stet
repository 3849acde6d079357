// Which dates can be recorded, and which can be searched for.
import error
import time { Date }

// Sites have no time zones, so a date counts as begun once it has anywhere. That's first at UTC+14.
fn has_begun(day: Date, now: Moment) -> Bool { day <= time.date(now + 14h) }

// Fails with 400 for a date that can only be a slip. A check that's yet to come would stay its
// trap's latest, and hide every real one until then. A treatment would answer catches too soon. And
// a trap that was set centuries ago would spread its first catch over all of those nights.
pub fn refuse_impossible(field: Str, day: Date) {
  recent = if day.year >= 2000 { some(day) } else { none }
  _ = error.check_field(field, recent, "can't be before 2000-01-01")

  begun = if has_begun(day, Clock.now()) { some(day) } else { none }
  _ = error.check_field(field, begun, "can't be in the future")
}

// A search may use any date that Postgres has, since older builds stored ones before 2000.
pub type SearchDate = Date where it.year >= 1, "is before year 1"
