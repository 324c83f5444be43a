// The addresses of the pages of the sample's people and companies. They're looked up by name, so
// they follow any change to the sample's order.
import ./rules/contacts { Contact }
import ./rules/fixtures { day }
import ./sample

fn contacts() -> List<Contact> { sample.register(day(1)).directory.contacts }

fn page_of(name: Str) -> Text {
  id = contacts().find_where(contact => contact.name == name)
    else panic("they aren't in the sample")
  "/members/{id}"
}

pub const alexandras_page = page_of("Alexandra Chen")
pub const alexs_page = page_of("Alex Chen")
pub const amaras_page = page_of("Amara Diallo")
pub const danas_page = page_of("Dana Whitfield")
pub const fernwoods_page = page_of("Fernwood Studio")
pub const kestrels_page = page_of("Kestrel Analytics")
pub const leos_page = page_of("Leo Marsh")
pub const owens_page = page_of("Owen Pryce")
pub const priyas_page = page_of("Priya Nair")
pub const rosas_page = page_of("Rosa Lindqvist")
pub const sams_page = page_of("Samuel Okafor")
pub const tomas_page = page_of("Tomás Reyes")
pub const yukis_page = page_of("Yuki Tanaka")

// This is the page of whoever is added next.
pub const newcomers_page = "/members/{contacts().size}"
