test "an email address has one @ with text on both sides" {
  expect is_email_address(each("o@e", "Owen.O'Pryce+post@example.com", "tomás@例え.jp"))
  expect not is_email_address(each("", "owen", "@", "owen@", "@example.com", "o@@e", "o@e@x"))
}

test "an email address has no comma, semicolon or space of any kind, wherever it's put" {
  (mark, at) = (each(",", ";", " ", "\t", "\n", "\u{a0}"), each(0..=5))
  expect not is_email_address("ow@ex"[..at] + mark + "ow@ex"[at..])
}
