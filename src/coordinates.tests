test "the spec's right ascension" {
  expect parse_right_ascension("05h34m31.9s") == 200_719
  expect right_ascension_text(200_719) == "05h34m31.9s"
}

test "the first and last right ascensions" {
  expect parse_right_ascension("00h00m00.0s") == 0
  expect parse_right_ascension("23h59m59.9s") == 863_999
}

test "any other spelling of a right ascension is refused" {
  text = each(
    "",
    "24h00m00.0s",
    "05h60m00.0s",
    "05h34m60.0s",
    "5h34m31.9s",
    "05h34m31s",
    "05h34m31.90s",
    "05:34:31.9s",
    "+5h34m31.9s",
    "05h34m31,9s",
    "05H34M31.9S",
    "05h3xm31.9s",
  )
  expect parse_right_ascension(text) is none
}

test "a declination's sign covers all of it" {
  expect parse_declination("+22d00m52s") == 79_252
  expect parse_declination("-00d17m57s") == -1077
  expect parse_declination("-90d00m00s") == -324_000
  expect parse_declination("-00d00m00s") == 0
  expect declination_text(-1077) == "-00d17m57s"
}

test "a malformed declination, or one past a pole, is refused" {
  text = each(
    "",
    "22d00m52s",
    "022d00m52s",
    "+90d00m01s",
    "-91d00m00s",
    "+22d60m00s",
    "+22d00m60s",
    "+22h00m52s",
    "+22d00m52.2s",
  )
  expect parse_declination(text) is none
}

test "a declination reads back" (declination: Declination) {
  expect parse_declination(declination_text(declination)) == declination
}
