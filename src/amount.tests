test "an amount is read exactly, whatever its sign" {
  (text, cents) = each(
    ("$1,200", 120_000),
    ("1200.5", 120_050),
    ("1200.05", 120_005),
    ("£0", 0),
    ("€007", 700),
    ("0,001", 100),
    ("9999999999999", 999_999_999_999_900),
    ("9,999,999,999,999.99", 999_999_999_999_999),
  )

  expect Amount.read(text) is some(amount) and amount.cents == cents and amount.text == text
}

test "anything else is refused" {
  words = ["", "<html>502</html>", "null", "1e3", "1_000", "0x10", "5\n6", "５", "٥"]
  signs = ["$", "$ 5", "$$5", "$£5", "5$", "¥5", "-5", "+5", "$-5", " 5", "5 "]
  commas = ["1,20", "1234,567", ",123", "123,", "1,,234", "1,2345", "1,234567", "1.2,3"]
  points = ["1.200", "5.", ".5", "$.5", "1.2.3", "1..2", "5.+1", "5.-1", "5. 1"]
  lengths = ["10000000000000", "00000000000001", "10,000,000,000,000", "99999999999999999999"]
  for text in words[..] + signs + commas + points + lengths { expect Amount.read(text) is none }
}

// README.md's definition of an amount, for a number that has no currency sign.
fn model(number: Str) -> Int? {
  parts = number.split('.').list()
  groups = parts[0].split(',').list()
  fraction = parts.get(1) else "00"
  digits = groups.join("") + fraction.pad_end(2, '0')
  is_in_threes = 1 <= groups[0].size <= 3 and groups[1..].all(group => group.size == 3)
  is_amount = parts.size <= 2
    and 1 <= groups.sum(group => group.size) <= 13
    and (groups.size == 1 or is_in_threes)
    and 1 <= fraction.size <= 2
    and digits.bytes.all(byte => byte.is_digit())
  if is_amount { digits.to_int() } else { none }
}

test "every short run of digits, commas and points is read as the model reads it" {
  var texts: List<Text> = [""]
  for digit in 1..=9 {
    texts = texts.flat_map(text => ["{text}{digit}", "{text},", "{text}."])
    for text in texts { expect cents_of(text) == model(text) }
  }
}

test "any amount reads back, however it's written" (cents: Cents) {
  sign = each("", "$", "£", "€")
  whole = each("{cents / 100}", (cents / 100).with_commas())
  expect cents_of("{sign}{whole}.{(cents % 100).zero_pad(2)}") == cents
  expect cents_of("{sign}{whole}.{cents % 100 / 10}") == cents - cents % 10
  expect cents_of("{sign}{whole}") == cents - cents % 100
}

test "whatever comes after a sign is read as the model reads it" (number: Text) {
  expect cents_of("${number}") == model(number)
}
