import ./fixtures { day, during }

fn value_on(entries: [Dated<Int>], number: Int) -> Int? { in_force(entries, day(number))?.value }

test "a period includes its first and last days" {
  entries = [during(5, 7, 1)]
  expect [4, 5, 7, 8].map(number => value_on(entries, number)) == [none, 1, 1, none]
}

test "a short stay interrupts a standing entry, whichever was entered first" {
  (home, away) = (during(1, none, 1), during(10, 20, 2))
  entries = each([home, away], [away, home])
  expect [9, 10, 20, 21].map(number => value_on(entries, number)) == [1, 2, 2, 1]
}

expect value_on([], 1) is none
expect value_on([during(1, none, 1), during(1, none, 2)], 1) == 2
expect value_on([during(1, none, 1), during(2_000_000, none, 2)], 5) == 1
expect Period.between(day(2), day(1)) is none
expect Period.between(day(2), day(2)) is not none
expect days_between(day(1), day(32)) == 31
