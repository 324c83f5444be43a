fn fit_of(name: Str, label: Str, is_personal: Bool = true) -> Fit? {
  reading = Label.read(label, "")
  Name(name, is_personal).fit(reading, reading.words)
}

expect is_one_slip_apart("nair", each("niar", "nar", "naira", "hair", "nairr"))
expect not is_one_slip_apart("nair", each("nair", "rain", "na", "noor", ""))

test "a name fits in any order, and without its middle names" {
  whole = Fit { points: 20, is_whole: true, is_guess: false, rest: ["fernwood"] }
  expect fit_of("Priya Devi Nair", "NAIR, Priya (Fernwood)") == whole
}

test "an initial stands only for a given name" {
  expect fit_of("Priya Nair", "P Nair")
    == Fit { points: 15, is_whole: true, is_guess: false, rest: [] }
  expect fit_of("Priya Nair", "Priya N")?.is_whole == false
  expect fit_of("Priya Nair", "P Jones") is none
  expect fit_of("Fernwood Studio", "F Studio", is_personal: false)?.is_whole == false
}

test "a misspelled or shortened word is a guess" {
  expect fit_of("Priya Nair", "Pri Niar")
    == Fit { points: 13, is_whole: true, is_guess: true, rest: [] }
}

test "each word is used once, for its closest match" {
  expect fit_of("Lee Lee", "Lee")?.is_whole == false
  expect fit_of("Anna Ann", "Ann")?.points == 10
  expect fit_of("Nair", "Nair Nair")?.rest == some(["nair"])
}

expect fit_of("The Ltd", "The Ltd") is none
