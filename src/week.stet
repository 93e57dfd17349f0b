// The week's days, and who comes on each.
import random
import ./book { Entry, Guest }
import ./habit { Habit }
import ./ticks

// Each day brings one more habit. `quota` is how many guests have to be delighted, and `gap` is
// the seconds between arrivals.
pub table Day | title: Str  | newcomer: Habit | guests: Size | quota: Size | gap: Int {
  monday      | "Monday"    | :left_wall      | 3            | 2           | 25
  tuesday     | "Tuesday"   | :chaser         | 4            | 2           | 20
  wednesday   | "Wednesday" | :right_wall     | 5            | 3           | 18
  thursday    | "Thursday"  | :strider        | 6            | 3           | 16
  friday      | "Friday"    | :loner          | 7            | 4           | 14
  saturday    | "Saturday"  | :explorer       | 9            | 5           | 12
}

// The initials differ, since they stand for the visitors on the map.
const names = ["Ada", "Bram", "Cleo", "Dev", "Edie", "Finn", "Gus", "Hana", "Ivo"]
const wish_seconds = [30, 35, 40, 45, 50, 60]
const first_arrival_seconds = 3

pub fn Day.next(self) -> Day? {
  claim if result is some(next) { Int(next) == Int(self) + 1 } else { self is :saturday }

  Day.all.get(Int(self) + 1)
}

// Returns the habits that have come so far, with the newest first.
pub fn Day.habits(self) -> List<Habit> { Day.all[..=Int(self)].map(day => day.newcomer).reversed() }

pub fn Day.guest_list(self, edit rng: random.Rng) -> List<Guest> {
  habits = @habits()
  List.filled_by(@guests, place => Guest {
    name: names[place],
    habit: habits[place % habits.size],
    wish: wish_seconds[rng.below(wish_seconds.size)] * ticks.per_second,
    arrival: (first_arrival_seconds + place * @gap) * ticks.per_second,
  })
}

// How many of the visits were within a quarter of their wish.
pub spec fn count_within_wish(entries: [Entry]) -> Int {
  entries.count(entry => 3 * entry.guest.wish <= 4 * entry.ticks <= 5 * entry.guest.wish)
}

pub fn delighted_count(entries: [Entry]) -> Size {
  claim result == count_within_wish(entries)

  entries.count(entry => entry.verdict() is :delighted)
}

pub fn Day.is_won(self, entries: [Entry]) -> Bool {
  claim result == (count_within_wish(entries) >= @quota)

  delighted_count(entries) >= @quota
}

test "a day is won at its quota, and not with one guest fewer" {
  (day, quota) = each(
    (Day.monday, 2),
    (:tuesday, 2),
    (:wednesday, 3),
    (:thursday, 3),
    (:friday, 4),
    (:saturday, 5),
  )
  guest = Guest { name: "Ada", habit: :loner, wish: 400, arrival: 1 }
  var entries: List<Entry> = [Entry { guest, ticks: 299 }, Entry { guest, ticks: 501 }]
  for delighted in 0..=day.guests {
    expect day.is_won(entries) == (delighted >= quota)
    entries.push(Entry { guest, ticks: if delighted % 2 == 0 { 300 } else { 500 } })
  }
}

test "every day has its new habit, distinct initials, and a quota within reach" (
  seed: u32,
  day: Day,
) {
  var rng = random.new(seed)
  guests = day.guest_list(edit rng)
  expect guests.any(guest => guest.habit == day.newcomer)
  expect Set.of(guests.map(guest => guest.name[0])).size == day.guests
  expect 0 < day.quota < guests.size
}

expect Day.saturday.habits().size == Habit.all.size and Day.saturday.next() is none
