// A Reed-Solomon code. The bytes at one offset of the data pieces are a polynomial's values at 0,
// 1, 2 and so on, and the parity pieces hold its values at the points after those. Any `needed`
// points determine the polynomial, so one function makes parity, rebuilds a piece and decodes.
import ./field
import ./layout { Index, Layout }

pub type Payload = Frozen<List<u8>>
pub data Piece { index: Index, payload: Payload }

// Returns the data pieces, padded with zeros to one size, and then the parity pieces.
pub fn encode(layout: Layout, bytes: [u8]) -> List<Piece> {
  piece_size = bytes.size.ceil_div(layout.needed)
  data_pieces = List.filled_by(layout.needed, index => {
    start = min(index * piece_size, bytes.size)
    var payload = copy bytes[start..].first_items(piece_size)
    payload.grow_to(piece_size, 0)
    Piece { index, payload: Frozen.of(payload) }
  })

  layout.indexes().map(index => Piece { index, payload: payload_at(data_pieces, index) })
}

// Returns the `size` bytes that were encoded, from exactly `needed` different pieces.
pub fn decode(known: [Piece], size: Size) -> List<u8> {
  var bytes = List<u8>()
  for index in 0..known.size { bytes.extend(payload_at(known, index).value) }
  bytes.truncate(size)
  bytes
}

// Works out any piece from exactly `needed` different ones, by Lagrange interpolation.
pub fn payload_at(known: [Piece], index: Index) -> Payload {
  if known.first_where(piece => piece.index == index) is some(found) { return found.payload }

  var sums = List.filled(known[0].payload.value.size, u8(0))
  for piece in known {
    field.add_multiple(edit sums, weight(known, piece.index, index), piece.payload.value)
  }

  Frozen.of(sums)
}

// How much the known piece `source` contributes to the piece `target`.
fn weight(known: [Piece], source: Index, target: Index) -> u8 {
  var product: u8 = 1
  for other in known {
    if other.index == source { continue }
    point = u8(other.index)
    product = field.multiply(product, field.divide(u8(target) ^ point, u8(source) ^ point))
  }

  product
}
