import ./contacts { Membership }
import ./fixtures { dana, day, directory_of, during, everyone, fernwood, priya, sam }
import ./plans { Plan }

// Each item arrives on day 1.
fn handling(people: [Contact], id: ContactId, number: Int, kind: Kind = :letter) -> Handling {
  decide(directory_of(people), id, kind, day(1), day(number))
}

fn forwarding(id: ContactId) -> List<Contact> {
  var people = everyone()
  people[id].instructions.push(during(1, none, :forward))
  people[id].addresses.push(during(1, none, "1 Old Road"))
  people
}

test "with no instruction, mail is held for as long as the plan says" {
  expect handling(everyone(), dana, 1) == :hold(day(15), :no_instruction)
  expect handling(everyone(), priya, 99) == :hold(day(31), :no_instruction)
}

test "forwarding follows the address of the day" {
  var people = forwarding(priya)
  people[priya].addresses.push(during(10, 19, "2 New Road"))
  expect handling(people, priya, each(9, 20)) == :forward("1 Old Road")
  expect handling(people, priya, each(10, 19)) == :forward("2 New Road")
}

test "what the plan doesn't forward is held" {
  expect handling(forwarding(dana), dana, 1) == :hold(day(15), :not_on_plan)
  expect handling(forwarding(priya), priya, 1, kind: :parcel) == :hold(day(31), :not_on_plan)
  expect handling(forwarding(priya), priya, 1, kind: :packet) == :forward("1 Old Road")
}

test "personal mail never goes to the employer's address" {
  expect handling(forwarding(fernwood), fernwood, 1) == :forward("1 Old Road")
  expect handling(forwarding(fernwood), priya, 1) == :hold(day(31), :no_address)
}

test "a company's instruction gives way to a person's own, and ends when they leave" {
  var people = everyone()
  people[fernwood].instructions.push(during(3, none, :send_back))
  people[priya].instructions.push(during(1, none, :hold))
  people[sam].last_day = day(5)
  expect handling(people, priya, 5) == :hold(day(31), :instructed)
  expect handling(people, sam, 5) == :send_back(:instructed)
  expect handling(people, sam, 6) == :hold(day(31), :no_instruction)
}

test "a hold stretches the limit once it has begun, and never shortens it" {
  var people = everyone()
  people[dana].instructions = [during(2, 3, :hold), during(10, 40, :hold)]
  expect handling(people, dana, 2) == :hold(day(15), :instructed)
  expect handling(people, dana, 10) == :hold(day(40), :instructed)
  expect handling(people, dana, 41) == :hold(day(40), :no_instruction)
}

test "a company's dated hold stretches the limit for its staff, while they work there" {
  var people = everyone()
  people[fernwood].instructions = [during(10, 60, :hold)]
  people[sam].last_day = day(40)
  expect handling(people, priya, 9) == :hold(day(31), :no_instruction)
  expect handling(people, priya, each(10, 60)) == :hold(day(60), :instructed)
  expect handling(people, priya, 61) == :hold(day(60), :no_instruction)
  expect handling(people, sam, each(10, 40)) == :hold(day(40), :instructed)
  expect handling(people, sam, 41) == :hold(day(40), :no_instruction)
  expect handling(people, dana, 40) == :hold(day(15), :no_instruction)
}

test "a company's hold that begins after someone's last day stretches nothing of theirs" {
  var people = everyone()
  people[fernwood].instructions = [during(41, 60, :hold)]
  people[sam].last_day = day(40)
  expect handling(people, sam, each(40, 41)) == :hold(day(31), :no_instruction)
}

test "a return that's still to come shortens the hold only from the day that it would apply" {
  var people = everyone()
  people[fernwood].instructions = [during(5, 20, :send_back)]
  people[priya].instructions = [during(1, 9, :hold)]
  people[sam].last_day = day(4)
  expect handling(people, fernwood, 1) == :hold(day(4), :no_instruction)
  expect handling(people, priya, 1) == :hold(day(9), :instructed)
  expect handling(people, sam, 1) == :hold(day(31), :no_instruction)
  expect handling(people, priya, 21) == :hold(day(31), :no_instruction)
}

test "neither an open-ended hold nor a dated forwarding stretches the limit" {
  var people = everyone()
  people[dana].instructions = [during(1, none, :hold), during(5, 40, :forward)]
  expect handling(people, dana, 4) == :hold(day(15), :instructed)
  expect handling(people, dana, 20) == :hold(day(15), :not_on_plan)
}

test "mail goes back once the grace after leaving has run out, whatever was asked" {
  var people = forwarding(priya)
  people[fernwood].last_day = day(-80)
  expect handling(people, priya, 10) == :forward("1 Old Road")
  expect handling(people, sam, 10) == :hold(day(10), :no_instruction)
  expect handling(people, each(priya, sam, fernwood), 11) == :send_back(:long_gone)
}

test "a last day at the end of the calendar changes nothing" {
  var people = everyone()
  people[dana].last_day = end_of_calendar
  expect handling(people, dana, 1) == :hold(day(15), :no_instruction)
}

test "each plan keeps the terms that the README gives, for a member and for their staff" {
  (plan, hold_days, grace_days, forwarded) = each(
    (Plan.hot_desk, 14, 14, ""),
    (Plan.resident, 30, 90, "letter packet"),
    (Plan.office, 45, 365, "letter packet parcel"),
    (Plan.virtual, 21, 30, "letter packet parcel"),
  )
  id = each(fernwood, priya)
  var people = forwarding(id)
  people[fernwood].role = :company(Membership { plan, shelf: "A1" })
  sent_on = Kind.all.filter(kind => handling(people, id, 1, kind: kind) is :forward(_))
  expect sent_on.map(kind => Text(kind.name)).join(" ") == forwarded

  people[id].instructions = []
  expect handling(people, id, 1) == :hold(day(1 + hold_days), :no_instruction)

  people[id].last_day = day(1)
  expect handling(people, id, 1 + grace_days) is :hold(_, _)
  expect handling(people, id, 2 + grace_days) == :send_back(:long_gone)
}
