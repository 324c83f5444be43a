import ./contacts { Instruction }
import ./fixtures { day, during, everyone, fernwood, priya, register_of }

test "an item is overdue only after its last day, with three days' warning" {
  var book = register_of(everyone())
  id = book.receive("Dana Whitfield", "", :letter, day(1))
  expect [11, 12, 15, 16].map(number => status_of(book, id, day(number)))
    == [:held, :due_soon, :due_soon, :overdue]
}

// Priya's letter comes on day 1, and her plan holds it until day 31.
type Number = Int where 0 <= it <= 60
data Asked { is_own: Bool, instruction: Instruction, from: Number, days: Number? }

test "mail stays through the day that it's held until, and no longer unless it's asked to" (
  asked: [Asked; 4],
  last_day: Number?,
  today: Number,
) {
  var people = everyone()
  people[priya].last_day = last_day.map(number => day(number))
  for entry in asked {
    until = entry.days.map(days => entry.from + days)
    people[if entry.is_own { priya } else { fernwood }].instructions.push(
      during(entry.from, until, entry.instruction)
    )
  }

  var book = register_of(people)
  id = book.receive("Priya Nair", "", :letter, day(1))
  some(:hold(until, _)) = book.handling(id, day(today)) else return
  if until < day(today) { return }
  for held in day(today).through(until) { expect status_of(book, id, held) is :held | :due_soon }
  if not asked.any(entry => entry.instruction == :hold and entry.from > today) {
    expect status_of(book, id, until.plus_days(1) else return) is :overdue | :to_return
  }
}
