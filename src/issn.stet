// Journals are known by their ISSNs. Only one spelling is accepted, so that a journal has one key.

pub type Issn = Text
  where is_valid(it), "must be an ISSN with the right check digit, such as 0028-0836"

pub fn is_valid(text: Str) -> Bool {
  if text.size != 9 or text[4] != '-' { return false }
  var sum = 0
  for index, position in [0, 1, 2, 3, 5, 6, 7] {
    digit = text[position].to_digit(10) else return false
    sum += (8 - index) * Int(digit)
  }

  text[8] == "0123456789X"[(11 - sum % 11) % 11]
}

expect ["0028-0836", "2434-561X", "0140-6736", "0036-8075"].all(text => is_valid(text))

expect not ["", "0028-0837", "0082-0836", "00280836", "2434-561x", "é28-0836"].any(
  text => is_valid(text)
)
