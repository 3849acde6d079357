fn feb(day: Int) -> Date { Date.of(2027, 2, day) else panic("that's a date") }

const first = Neighbors { set_on: feb(2), previous: none, next: none }
const between = Neighbors { set_on: feb(2), previous: feb(5), next: feb(12) }

expect split(first, feb(3)) == Split { nights: 1, next_nights: none }
expect split(first, feb(2)) fails Refusal.not_yet_set
expect split(first, feb(1)) fails Refusal.not_yet_set
expect split(between, feb(11)) == Split { nights: 6, next_nights: 1 }
expect split(between, feb(5)) fails Refusal.already_checked

expect join(first) is none
expect join(between) == 7
expect join(Neighbors { ..between, previous: none }) == 10
