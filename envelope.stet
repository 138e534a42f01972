// Puts a header in front of some bytes, so that accidental damage to any of them is noticed.
//
// The header is three 64-bit numbers: a mark, the whole size, and a checksum of the contents. The
// size is there because a checksum is only likely, and not certain, to notice a changed end.

part proofs/envelope

import crc

// This spells "thinkno1". A later format needs a mark of its own.
const mark: u64 = 0x316f_6e6b_6e69_6874
const header_size = 24

// Returns room for a header. The caller appends the contents and then calls `seal`, since copying
// them in afterwards can take longer than encoding them did.
internal fn blank() -> List<u8> { List.filled(header_size, u8(0)) }

internal fn seal(edit envelope: [u8]) {
  require envelope.size >= header_size
  claim is_whole(envelope) and envelope[header_size..] == (old envelope)[header_size..]

  envelope.store_le64(0, mark)
  envelope.store_le64(8, u64(envelope.size))
  envelope.store_le64(16, crc.crc64(0, envelope[header_size..]))
}

// Returns the contents, or none if the header isn't theirs.
internal fn open(envelope: [u8]) -> [u8]? {
  if is_whole(envelope) { envelope[header_size..] } else { none }
}

internal fn is_whole(envelope: [u8]) -> Bool {
  envelope.size >= header_size
    and envelope.load_le64(0) == mark
    and envelope.load_le64(8) == u64(envelope.size)
    and envelope.load_le64(16) == crc.crc64(0, envelope[header_size..])
}
