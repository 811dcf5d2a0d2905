// What a read returns: a file's bytes and its holes, in order.

import ./problem { Problem, Span }

const max_piece_reserve = 256 << 10

// Part of what was read: bytes as they were written, or the size of a stretch that a crash has
// lost.
pub type Piece = bytes(List<u8>) | hole(Size)

// An item for each byte that the pieces cover, which is none in a hole.
pub spec fn laid_out(pieces: [Piece]) -> [u8?] {
  claim result.has(none) == pieces.any(piece => piece is :hole(size) and size > 0)

  last = pieces.last() else return []
  laid_out(pieces[..pieces.size - 1]) + match last {
    :bytes(bytes) => present(bytes)
    :hole(size) => absent(size)
  }
}

pub spec fn present(bytes: [u8]) -> [u8?] { bytes.map(byte => some(byte)) }
pub spec fn absent(size: Int) -> [u8?] { range_list(0, size).map(_ => none) }

// Says that bytes and holes take turns, and that no piece is empty.
pub spec fn alternates(pieces: [Piece]) -> Bool {
  every i, piece in pieces {
    match piece {
      :bytes(bytes) => bytes.size > 0 and (i == 0 or pieces[i - 1] is :hole(_))
      :hole(size) => size > 0 and (i == 0 or pieces[i - 1] is :bytes(_))
    }
  }
}

// `left` is how many bytes the read still wants, including these. A piece starts with room for
// them, up to a limit, since a hole may end it at any block.
pub fn add_bytes(edit pieces: List<Piece>, bytes: [u8], left: Size) {
  claim laid_out(pieces) == laid_out(old pieces) + present(bytes)
  claim if alternates(old pieces) and bytes.size > 0 { alternates(pieces) }

  if edit pieces.last() is some(:bytes(last)) { return last.extend(bytes) }

  var first = List<u8>()
  first.reserve_exact(min(left, max_piece_reserve))
  first.extend(bytes)
  pieces.push(:bytes(first))
}

pub fn add_hole(edit pieces: List<Piece>, size: Size) {
  claim laid_out(pieces) == laid_out(old pieces) + absent(size)
  claim if alternates(old pieces) and size > 0 { alternates(pieces) }

  if edit pieces.last() is some(:bytes(last)) { last.shrink_to_fit() }
  if edit pieces.last() is some(:hole(last)) { last += size } else { pieces.push(:hole(size)) }
}

// Returns the bytes of a read that began at `offset`, or fails with its first hole.
pub fn unbroken(take pieces: List<Piece>, offset: Size) -> List<u8> fails Problem {
  proved require alternates(pieces)
  claim fails == laid_out(pieces).has(none)
  claim if succeeds { present(result) == laid_out(pieces) }

  var bytes = List<u8>()
  for i, piece in take pieces {
    // Bytes and holes alternate, so all that's before the first hole is in one piece.
    invariant present(bytes) == laid_out((old pieces)[..i])
    invariant i == 0 or i == 1 and (old pieces)[0] is :bytes(_)

    match take piece {
      :bytes(found) => bytes = found
      :hole(lost) => fail :hole(Span { offset: offset + bytes.size, size: lost })
    }
  }

  bytes
}
