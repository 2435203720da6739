// What every version of the format has around its contents, so that damage is never mistaken for a
// later version. It can never change. Its numbers are big-endian.
//
//     "GRPS" | version: u32 | size of the contents: u64 | contents | CRC-32C of all that: u32
import crc

const magic: u32 = 0x4752_5053
const header_size = 16
const checksum_size = 4

pub data Envelope { version: u32, contents: [u8] }

pub fn seal(version: u32, contents: [u8]) -> List<u8> {
  claim is_intact(result) and version_of(result) == version and contents_of(result) == contents

  var sealed = List<u8>()
  sealed.reserve(header_size + contents.size + checksum_size)
  sealed.put_be32(magic)
  sealed.put_be32(version)
  sealed.put_be64(u64(contents.size))
  sealed.extend(contents)
  sealed.put_be32(crc.crc32c(0, sealed))
  sealed
}

// Returns none if the bytes are damaged, or were never an envelope.
pub fn open(sealed: [u8]) -> Envelope? {
  claim (result is not none) == is_intact(sealed)
  claim if result is some(envelope) {
    envelope.version == version_of(sealed) and envelope.contents == contents_of(sealed)
  }

  end = sealed.size - checksum_size
  if end < header_size or sealed.load_be32(0) != magic { return none }
  if sealed.load_be64(8) != end - header_size { return none }
  if sealed.load_be32(end) != crc.crc32c(0, sealed[..end]) { return none }
  Envelope { version: sealed.load_be32(4), contents: sealed[header_size..end] }
}

pub spec fn is_intact(sealed: [u8]) -> Bool {
  sealed.size >= 20
    and sealed.load_be32(0) == magic
    and sealed.load_be64(8) == sealed.size - 20
    and sealed.load_be32(sealed.size - 4) == crc.crc32c_of(0, sealed[..sealed.size - 4])
}

pub spec fn version_of(sealed: [u8]) -> u32 {
  require is_intact(sealed)

  sealed.load_be32(4)
}

pub spec fn contents_of(sealed: [u8]) -> [u8] {
  require is_intact(sealed)

  sealed[16..sealed.size - 4]
}

pub proof fn cutting_shows(sealed: [u8], size: Int) {
  require is_intact(sealed), 0 <= size < sealed.size

  claim not is_intact(sealed[..size])
}

pub proof fn adding_shows(sealed: [u8], extra: [u8]) {
  require is_intact(sealed), extra.size > 0

  claim not is_intact(sealed + extra)
}

pub proof fn changing_a_byte_shows(sealed: [u8], at: Int, byte: u8) {
  require is_intact(sealed), 0 <= at < sealed.size, byte != sealed[at]

  claim not is_intact(sealed.with_item_at(at, byte))

  if at < sealed.size - 4 {
    crc.crc32c_shows_change(0, sealed[..sealed.size - 4], at, byte)
  }
}
