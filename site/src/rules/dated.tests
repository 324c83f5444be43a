import ./fixtures { day, during }

fn value_on(entries: [Dated<Int>], number: Int) -> Int? { in_force(entries, day(number))?.value }

test "a period includes its first and last days" {
  entries = [during(5, 7, 1)]
  expect [4, 5, 7, 8].map(number => value_on(entries, number)) == [none, 1, 1, none]
}

test "a short stay interrupts a standing entry, whichever was entered first" {
  (home, away) = (during(1, none, 1), during(10, 20, 2))
  entries = each([home, away], [away, home])
  expect [9, 10, 20, 21].map(number => value_on(entries, number)) == [1, 2, 2, 1]
}

type Small = Int where 0 <= it <= 2

test "withdrawing an entry changes nothing on the days when it wasn't in force" (
  drawn: List<(Small, Small?, Small)>,
) {
  entries = drawn.map(
    ((from, length, value)) => during(from, length.map(days => Int(from) + days), Int(value))
  )
  for at, entry in entries {
    var rest = copy entries
    expect withdraw(edit rest, at, entry)
    for number in 0..=5 {
      if position_in_force(entries, day(number)) == at { continue }
      expect value_on(rest, number) == value_on(entries, number)
    }
  }
}

expect value_on([], 1) is none
expect value_on([during(1, none, 1), during(1, none, 2)], 1) == 2
expect value_on([during(1, none, 1), during(2_000_000, none, 2)], 5) == 1
expect Period.between(day(2), day(1)) is none
expect Period.between(day(2), day(2)) is not none
expect days_between(day(1), day(32)) == 31
