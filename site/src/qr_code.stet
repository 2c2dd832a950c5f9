// Just enough of ISO 18004 to put a short link in a QR code: bytes, error correction level L, mask
// 0, and versions 1 to 5, which have one block each. Stet's extra/qr isn't in our toolchain.

// These are counts of bytes, by version.
const data_sizes = [19, 34, 55, 80, 108]
const check_sizes = [7, 10, 15, 20, 26]

// This says "level L, mask 0", with its own error correction.
const format_bits = 0b111_0111_1100_0100

// A cell is none until it has been drawn.
pub type QrCode { pub readonly width: Int, cells: List<Bool?> }

// Returns none if the text is over 106 bytes.
pub fn encode(text: Str) -> QrCode? {
  index = try data_sizes.find_where(size => text.size + 2 <= size)
  message = padded(text, data_sizes[index])
  width = 21 + 4 * Int(index)
  var code = QrCode { width, cells: List<Bool?>.filled(width * width, none) }
  code.draw_landmarks()
  code.draw_format()
  code.draw_bytes(message + check_bytes(message, check_sizes[index]))
  code
}

pub fn QrCode.is_dark(self, x: Int, y: Int) -> Bool { @cells[y * @width + x] == true }

// Four bits say that bytes follow, and four more end them, so each byte is split across two.
fn padded(text: Str, size: Int) -> List<u8> {
  var message = List<u8>(), carried: u8 = 0b0100
  for byte in concat([[u8(text.size)], text.bytes]) {
    message.push((carried << 4) | (byte >> 4))
    carried = byte & 0x0f
  }

  message.push(carried << 4)
  for i in 0..size - message.size {
    message.push(if i % 2 == 0 { 0xec } else { 0x11 })
  }

  message
}

// ## Reed-Solomon error correction

fn check_bytes(message: [u8], count: Int) -> List<u8> {
  divisor = generator(count)
  var rest = concat([message, List.filled(count, u8(0))])
  for i in 0..message.size {
    factor = copy rest[i]
    for j, term in divisor { rest[i + j] ^= multiply(term, factor) }
  }

  rest[message.size..]
}

// The product of (x - 1)(x - 2)(x - 4)…, with its highest power first.
fn generator(degree: Int) -> List<u8> {
  var terms: List<u8> = [1], root: u8 = 1
  for _ in 0..degree {
    terms.push(0)
    for i in reverse 1..terms.size { terms[i] ^= multiply(terms[i - 1], root) }
    root = multiply(root, 2)
  }

  terms
}

// Multiplies in the field of 256 elements that QR codes use.
fn multiply(a: u8, b: u8) -> u8 {
  var product = 0
  for bit in reverse 0..8 {
    product = (product << 1) ^ ((product >> 7) * 0x11d)
    if has_bit(b, bit) { product ^= Int(a) }
  }

  u8(product)
}

fn has_bit(bits: Int, position: Int) -> Bool { ((bits >> position) & 1) == 1 }

// ## Drawing

fn QrCode.draw(edit self, x: Int, y: Int, is_dark: Bool) { @cells[y * @width + x] = is_dark }

// The dotted lines and nested squares by which a camera finds the grid.
fn QrCode.draw_landmarks(edit self) {
  for i in 0..@width {
    @draw(6, i, i % 2 == 0)
    @draw(i, 6, i % 2 == 0)
  }

  corner = [true, true, false, true, false]
  @draw_rings(3, 3, corner)
  @draw_rings(@width - 4, 3, corner)
  @draw_rings(3, @width - 4, corner)
  if @width > 21 { @draw_rings(@width - 7, @width - 7, [true, false, true]) }
}

// `rings` says which are dark, from the middle outward.
fn QrCode.draw_rings(edit self, middle_x: Int, middle_y: Int, rings: [Bool]) {
  for y in 0..@width {
    for x in 0..@width {
      distance = max((x - middle_x).abs(), (y - middle_y).abs())
      if distance < rings.size { @draw(x, y, rings[distance]) }
    }
  }
}

// One copy runs down column 8 and the other along row 8, and both step over the dotted lines.
fn QrCode.draw_format(edit self) {
  for i in 0..15 {
    y = if i < 6 { i } else if i < 8 { i + 1 } else { @width - 15 + i }
    x = if i < 8 { @width - 1 - i } else if i == 8 { 7 } else { 14 - i }
    @draw(8, y, has_bit(format_bits, i))
    @draw(x, 8, has_bit(format_bits, i))
  }

  @draw(8, @width - 8, true)
}

// The bits snake up and down through the free cells, two columns at a time, from the bottom right.
fn QrCode.draw_bytes(edit self, bytes: [u8]) {
  var next = 0, right = @width - 1, is_upward = true
  while right > 0 {
    for step in 0..@width * 2 {
      (x, y) = (right - step % 2, if is_upward { @width - 1 - step / 2 } else { step / 2 })
      if @cells[y * @width + x] is not none { continue }
      is_set = next / 8 < bytes.size and has_bit(bytes[next / 8], 7 - next % 8)
      is_masked = (x + y) % 2 == 0
      @draw(x, y, is_set != is_masked)
      next += 1
    }

    right -= if right == 8 { 3 } else { 2 }  // Column 6 is a dotted line.
    is_upward = not is_upward
  }
}
