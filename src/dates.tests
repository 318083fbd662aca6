import ./mail { at }

test "a header and a From line both read a missing or unknown zone as UTC" {
  text = "4 Jan 2027 10:00{each("", " IST")}"
  expect parse_header(text) == :zoneless(at("2027-01-04T10:00:00Z"))
  expect parse_delivery(text) == at("2027-01-04T10:00:00Z")
}

test "only a header ignores a zone that would take it past the year 9999" {
  text = "31 Dec 9999 23:00 -0200"
  expect parse_header(text) == :zoneless(at("9999-12-31T23:00:00Z"))
  expect parse_delivery(text) is none
}
