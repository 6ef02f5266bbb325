// Sums of money, as a command prints them.

const max_digits = 13

// An amount in hundredths.
pub type Cents = Int where 0 <= it <= 999_999_999_999_999

pub type Amount { pub readonly text: Text, pub readonly cents: Cents }
  claim cents_of(@text) == @cents

pub Amount is Shown {
  fn text(self) -> Text { @text }
}

pub Amount is FromText {
  misfit = "must be an amount, such as 1,000"

  fn read(text: Str) -> Amount? {
    claim result?.cents == cents_of(text)
    claim if result is some(amount) { amount.text == text }

    cents = try cents_of(text)
    Amount { text, cents }
  }
}

// Returns none unless the whole text is an amount.
pub fn cents_of(text: Str) -> Cents? {
  number = text.strip_prefix("$") else text.strip_prefix("£") else text.strip_prefix("€") else text
  (whole, fraction) = number.cut('.')
  (try read_whole(whole)) * 100 + (try read_fraction(fraction else "0"))
}

fn read_whole(whole: Str) -> Int? {
  digits = whole.replace(",", "")
  if digits.size > max_digits or (whole.has(',') and not is_grouped(whole)) { return none }
  digits.parse_digits(10)
}

// Whether the commas are at every fourth place from the right, and nowhere else, nor first.
fn is_grouped(whole: Str) -> Bool {
  for at, byte in whole.bytes {
    if (byte == ',') != ((whole.size - at) % 4 == 0) { return false }
  }

  not whole.starts_with(",")
}

fn read_fraction(fraction: Str) -> Int? {
  match fraction.size {
    1 => (try fraction.parse_digits(10)) * 10
    2 => fraction.parse_digits(10)
    else => none
  }
}
