import ./rules/fixtures { day }

test "only the tie and the stranger are left without a recipient" {
  unsorted = register(day(1)).items.filter(item => item.recipient is none)
  expect unsorted.map(item => item.label) == ["Northlight", "Jo Bloggs, Kestrel Analytics"]
}

test "every recipient but Priya has an email address of their own at example.com" {
  contacts = register(day(1)).directory.contacts
  expect contacts.filter(contact => contact.email is none).map(contact => contact.name)
    == ["Leo Marsh", "Priya Nair"]
  addresses = contacts.filter_map(contact => contact.email)
  expect addresses.all(address => address.ends_with("@example.com"))
  expect Set.of(addresses).size == 15 and addresses.has("tomas.reyes@example.com")
}
