// The made-up coworking space that a first visit opens on. Its dates are counted from that day, so
// there's always something overdue, something to forward and somebody about to move.
import text_search { fold }
import time { Date }
import ./rules/contacts { Alias, Contact, ContactId, EmailAddress, Membership }
import ./rules/dated { Dated, Period }
import ./rules/items { ItemId }
import ./rules/plans { Kind, Plan }
import ./rules/register { Register }

// Each of these shows a different side of the matching.
pub const labels_to_try: List<Text> = [
  "Peggy Doyle",
  "Slow Loaf Bakery",
  "Alex Chen",
  "Ms R. Lindqvist, DataHawk",
  "Tomas Reyes",
  "Fernwod Studio",
]

type Builder { book: Register, today: Date }

pub fn register(today: Date) -> Register {
  var builder = Builder { book: Register(), today }
  builder.build() catch _ { panic("the sample breaks a rule") }
  builder.book
}

fn Builder.build(edit self) {
  @book.set_house_address("The Foundry, 12 Canal Street, Leeds LS1 4AB")
  @add_fernwood()
  @add_northlights()
  @add_kestrel()
  @add_individuals()
  @add_history()
  @add_waiting_mail()
}

fn email_of(name: Str) -> EmailAddress? {
  EmailAddress.of("{fold(name).replace(" ", ".")}@example.com")
}

fn company(name: Str, plan: Plan, shelf: Str, aliases: List<Alias> = []) -> Contact {
  Contact { name, role: :company(Membership { plan, shelf }), email: email_of(name), aliases }
}

fn individual(name: Str, plan: Plan, shelf: Str, aliases: List<Alias> = []) -> Contact {
  Contact { name, role: :individual(Membership { plan, shelf }), email: email_of(name), aliases }
}

fn staff(name: Str, employer: ContactId, aliases: List<Alias> = []) -> Contact {
  Contact { name, role: :staff(employer), email: email_of(name), aliases }
}

fn nickname(name: Str) -> Alias { Alias { name, kind: :nickname } }
fn trading(name: Str) -> Alias { Alias { name, kind: :trading } }
fn past(name: Str) -> Alias { Alias { name, kind: :past } }

fn Builder.day(self, offset: Int) -> Date {
  @today.plus_days(offset) else panic("the clock is at the calendar's end")
}

fn Builder.during<T>(self, from: Int, until: Int?, take value: T) -> Dated<T> {
  Dated { period: Period { from: @day(from), until: until.map(offset => @day(offset)) }, value }
}

fn Builder.add(edit self, take contact: Contact) -> ignorable ContactId {
  @book.add_contact(contact)
}

fn Builder.log(
  edit self,
  offset: Int,
  label: Str,
  sender: Str,
  kind: Kind = :letter,
) -> ignorable ItemId {
  day = @day(offset)
  @book.receive(label, sender, kind, day)
}

fn Builder.add_fernwood(edit self) {
  studio = @add(company("Fernwood Studio", :resident, "A1", aliases: [past("Greenhouse Design")]))
  leo = @add(Contact { name: "Leo Marsh", role: :visitor })
  priya = @add(Contact {
    ..staff("Priya Nair", studio, aliases: [past("Priya Raman")]),
    email: none,
    collectors: [@during(-30, none, leo)],
  })

  @add(Contact {
    ..staff("Samuel Okafor", studio, aliases: [nickname("Sam"), trading("Slow Loaf Bakery")]),
    collectors: [@during(-3, 4, priya)],
  })

  @add(Contact { ..staff("Tomás Reyes", studio), last_day: @day(-380) })
}

fn Builder.add_northlights(edit self) {
  films = @add(company("Northlight Films", :office, "A2"))
  @add(staff("Alex Chen", films))
  @add(staff("Margaret Doyle", films, aliases: [nickname("Peggy")]))
  @add(Contact {
    ..company("Northlight Capital", :virtual, "A3"),
    instructions: [@during(-300, none, :forward)],
    addresses: [
      @during(-300, none, "4 Exchange Square, Manchester M3 1BD"),
      @during(5, none, "88 Queen Street, Edinburgh EH2 4NH"),
    ],
  })
}

fn Builder.add_kestrel(edit self) {
  kestrel = @add(company("Kestrel Analytics", :office, "A4", aliases: [past("DataHawk")]))
  @add(staff("Alexandra Chen", kestrel, aliases: [nickname("Alex")]))
  @add(Contact {
    ..staff("Ibrahim Sule", kestrel, aliases: [nickname("Ibby")]),
    instructions: [@during(-55, 20, :hold)],
  })

  @add(Contact {
    ..staff("Rosa Lindqvist", kestrel),
    last_day: @day(-200),
    instructions: [@during(-200, none, :forward)],
    addresses: [@during(-200, none, "17 Harbour View, Whitby YO21 3EX")],
  })
}

fn Builder.add_individuals(edit self) {
  @add(individual("Dana Whitfield", :hot_desk, "B1", aliases: [trading("Moth & Lamp")]))
  @add(Contact {
    ..individual("Yuki Tanaka", :resident, "B2", aliases: [trading("Paper Crane Press")]),
    instructions: [@during(-10, 25, :forward)],
    addresses: [@during(-10, 25, "The Old Chapel, St Ives TR26 1HT")],
  })

  @add(individual("Owen Pryce", :hot_desk, "B3", aliases: [trading("Canal Bikes")]))
  @add(individual("Amara Diallo", :resident, "B4", aliases: [trading("Tiny Giant Games")]))
}

fn Builder.add_history(edit self) {
  last_week = @day(-7)
  @log(-12, "Northlight Capital", "Companies House")
  @log(-9, "Northlight Capital LLP", "Aire Valley Bank")
  due = @book.bundles_due(last_week)
  for bundle in due { _ = @book.send_bundle(bundle, last_week) }

  parcel = @log(-8, "Tiny Giant Games", "Meeple Works", kind: :parcel)
  amara = @book.items[parcel].recipient else panic("the sample's label wasn't matched")
  @book.hand_over([parcel], amara, last_week)
}

fn Builder.add_waiting_mail(edit self) {
  @log(-50, "Ibby Sule", "Open University", kind: :packet)
  @log(-34, "Greenhouse Design", "City Council")
  @log(-26, "Moth and Lamp", "Brass Fittings Direct", kind: :parcel)
  @log(-19, "Ms D Whitfield", "HMRC")
  @log(-12, "Canal Bikes", "Spoke & Chain", kind: :packet)
  @log(-9, "Kestrel Analytics", "Aire Valley Bank")
  @log(-6, "Priya Raman", "Alumni Office")
  @log(-5, "Northlight Films", "Lens Hire North", kind: :parcel)
  @log(-4, "Paper Crane Press", "Inkwell Printers", kind: :parcel)
  @log(-4, "Northlight Capital", "HMRC")
  @log(-3, "Yuki Tanaka", "Arts Council")
  @log(-2, "Rosa Lindqvist c/o Kestrel", "Pension Service")
  @log(-2, "Mr T Reyes, Fernwood Studio", "Wine Society")
  @log(-1, "Northlight Capital", "Hart & Vane Solicitors", kind: :packet)
  @log(-1, "Northlight", "Chamber of Commerce")
  @log(0, "Slow Loaf Bakery", "Stoneground Mills", kind: :packet)
  @log(0, "Jo Bloggs, Kestrel Analytics", "")
  @log(0, "Peggy Doyle", "Film Festival Office")
}
