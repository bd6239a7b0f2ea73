// Arithmetic on bytes as the finite field GF(256), where adding and subtracting are both XOR.

// x^8 + x^4 + x^3 + x^2 + 1, without its top term.
const modulus: u8 = 0x1d

const products: List<[u8; 256]> = List.filled_by(256, a => products_of(u8(a)))
const inverses: List<u8?> = products.map(row => row.find(1).map(at => u8(at)))

fn double(a: u8) -> u8 {
  if a < 0x80 { a <<% 1 } else { (a <<% 1) ^ modulus }
}

fn products_of(a: u8) -> [u8; 256] {
  var row = [u8(0); 256]
  for b in 1..256 {
    row[b] = if b % 2 == 0 { double(row[b / 2]) } else { row[b - 1] ^ a }
  }

  row
}

pub fn multiply(a: u8, b: u8) -> u8 { products[a][b] }

pub fn divide(a: u8, b: u8) -> u8 { multiply(a, inverses[b] else panic("division by zero")) }

// Adds `factor` times each of `bytes` to the matching byte of `sums`.
pub fn add_multiple(edit sums: [u8], factor: u8, bytes: [u8]) {
  require sums.size == bytes.size

  row = products[factor]
  for at, byte in bytes { sums[at] ^= row[byte] }
}

expect multiply(2, 0x80) == 0x1d

test "division undoes multiplication, for every pair of bytes" {
  for a in 0..256 {
    for b in 1..256 { expect divide(multiply(u8(a), u8(b)), u8(b)) == a }
  }
}

test "multiplication commutes, associates and distributes" (a: u8, b: u8, c: u8) {
  expect multiply(a, b) == multiply(b, a)
  expect multiply(multiply(a, b), c) == multiply(a, multiply(b, c))
  expect multiply(a, b ^ c) == multiply(a, b) ^ multiply(a, c)
}
