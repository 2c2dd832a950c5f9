// The code that a customer is given to rate their visit, such as K7Q-M2X-9DH.
import codec

// This leaves out 0, 1, I and O, which are easily mistaken for one another.
const alphabet = "23456789ABCDEFGHJKLMNPQRSTUVWXYZ"

// Makes a code of 45 random bits from a new id, whose last nine bytes can't be guessed.
pub fn from_id(id: Str) -> Text {
  bytes = codec.from_hex(id[id.size - 18..]) else panic("an id is in hex")
  in_groups(bytes.map(byte => alphabet[Int(byte) % alphabet.size]))
}

// Returns a code as it's saved, whatever case, spaces or hyphens it was typed with.
pub fn tidy(typed: Str) -> Text {
  in_groups(typed.upper_ascii().bytes.filter(byte => byte is '0'..='9' | 'A'..='Z'))
}

fn in_groups(letters: [u8]) -> Text {
  var code = ""
  for i, letter in letters {
    if i > 0 and i % 3 == 0 { code.push('-') }
    code.push_char(Char(letter))
  }

  code
}

expect from_id("aaaaaaaaaaaaaa" + "00011f20ff080910a7") == "23Z-2ZA-BJ9"
expect tidy(" k7q m2x9-dh") == "K7Q-M2X-9DH"
expect tidy("한글") == ""

// A code that `tidy` changed would be printed on a slip, and could never be used.
test "every code is found again, as it's printed or as it might be typed" {
  code = from_id(each(0..256).hex(2).repeat(16))
  expect tidy(code) == code and tidy(code.lower_ascii().replace("-", " ")) == code
}
