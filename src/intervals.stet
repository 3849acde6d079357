// Where a new check falls among its trap's others. One that's entered late goes between two, and
// splits the nights that the later of them had. Withdrawing it joins them again.
import time { Date }
import ./catch_rate { Nights }

// The dates on either side of a check that's being entered, or has been withdrawn.
pub data Neighbors {
  set_on: Date,
  previous: Date?,  // of the trap's last check on that date or before
  next: Date?,      // of its first check after that date
}

pub data Split { nights: Nights, next_nights: Nights? }

pub type Refusal = not_yet_set | already_checked

spec fn start_of(around: Neighbors) -> Int { (around.previous else around.set_on).day_number() }

pub fn split(around: Neighbors, day: Date) -> Split {
  require if around.next is some(next) { day.day_number() < next.day_number() }

  // A check is accepted exactly when it has at least one night, and it has all of those since the
  // previous check.
  claim succeeds == (start_of(around) < day.day_number())
  claim if succeeds { result.nights == day.day_number() - start_of(around) }

  // A late entry doesn't lose a night, or count one twice.
  claim if succeeds and around.next is some(next) {
    result.next_nights is some(rest)
      and result.nights + rest == next.day_number() - start_of(around)
  }

  claim if succeeds and around.next is none { result.next_nights is none }

  nights = catch_rate.nights_between(around.previous else around.set_on, day)
    else fail if around.previous is none { Refusal.not_yet_set } else { Refusal.already_checked }
  next_nights =
    around.next.map(next => catch_rate.nights_between(day, next) else panic("next is later"))
  Split { nights, next_nights }
}

// Returns the nights that the next check has, if any, now that there's none between these two.
pub fn join(around: Neighbors) -> Nights? {
  require if around.next is some(next) {
    (around.previous else around.set_on).day_number() < next.day_number()
  }

  claim (result is none) == (around.next is none)
  claim if around.next is some(next) {
    result is some(nights) and nights == next.day_number() - start_of(around)
  }

  next = try around.next
  catch_rate.nights_between(around.previous else around.set_on, next) else panic("next is later")
}
