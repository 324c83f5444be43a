import ./rules/fixtures { day }

test "only the tie and the stranger are left without a recipient" {
  unsorted = register(day(1)).items.filter(item => item.recipient is none)
  expect unsorted.map(item => item.label) == ["Northlight", "Jo Bloggs, Kestrel Analytics"]
}
