// International Standard Serial Numbers, such as 0028-0836.

// Returns it in its usual form, or none if it's malformed or its check digit is wrong.
pub fn normalize(typed: Str) -> Text? {
  digits = typed.trim().replace("-", "").upper_ascii()
  if digits.size != 8 { return none }

  var total = 0
  for i, byte in digits.bytes {
    value = if i == 7 and byte == 'X' { 10 } else { Int(try byte.to_digit(10)) }
    total += value * (8 - i)
  }

  if total % 11 == 0 { "{digits[..4]}-{digits[4..]}" } else { none }
}

// Returns none for the zeros that catalogs give a journal with no ISSN, which earlier releases
// saved.
pub fn identifying(typed: Text?) -> Text? {
  number = try normalize(try typed)
  if number == "0000-0000" { none } else { number }
}

expect normalize(each("0028-0836", " 00280836 ")) == "0028-0836"
expect normalize("0003-066x") == "0003-066X"
expect normalize(each("0028-0837", "0082-0836", "X028-0836", "0028-083", "éééé", "")) is none
