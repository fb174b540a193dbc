// What goes around a receipt's contents, to show damage and to name their version.
//
//   8 bytes   "batchchk"
//   8 bytes   the size of the whole receipt
//   4 bytes   the version
//             the contents
//   8 bytes   the CRC-64 of all that comes before
//
// Numbers are little-endian. This much has to stay the same in every version, or one would take
// another's receipts for damaged ones.
import crc
import ./refusal { Refusal }

// Raise this whenever the same records would get another receipt, or a receipt another meaning.
const version: u32 = 1

const magic = "batchchk"
const size_at = 8
const version_at = 16
const header_size = 20
const checksum_size = 8

pub fn wrap(contents: [u8]) -> List<u8> {
  claim holds(result, contents)

  var receipt = copy magic.bytes
  receipt.put_le64(u64(header_size + contents.size + checksum_size))
  receipt.put_le32(version)
  receipt.extend(contents)
  receipt.put_le64(crc.crc64(0, receipt))
  receipt
}

// Returns the contents.
pub fn unwrap(receipt: [u8]) -> [u8] fails Refusal {
  claim if not is_intact(receipt) { fails :damaged }
  claim every contents: [u8] {
    if holds(receipt, contents) { succeeds and result == contents }
  }

  end = receipt.size - checksum_size
  if end < header_size or not receipt.starts_with(magic) { fail :damaged }

  // The size shows any cut or addition, which a checksum alone would only be likely to.
  if receipt.load_le64(size_at) != receipt.size { fail :damaged }
  if receipt.load_le64(end) != crc.crc64(0, receipt[..end]) { fail :damaged }
  if receipt.load_le32(version_at) != version { fail :other_version }
  receipt[header_size..end]
}

pub spec fn is_intact(receipt: [u8]) -> Bool {
  opaque

  end = receipt.size - checksum_size
  end >= header_size
    and receipt[..size_at] == magic.bytes
    and receipt.load_le64(size_at) == receipt.size
    and receipt.load_le64(end) == crc.crc64_of(0, receipt[..end])
}

// Whether it's this version's envelope for these contents.
pub spec fn holds(receipt: [u8], contents: [u8]) -> Bool {
  opaque

  claim if result { is_intact(receipt) }

  is_intact(receipt)
    and receipt.size >= header_size + checksum_size
    and receipt.load_le32(version_at) == version
    and receipt[header_size..receipt.size - checksum_size] == contents
}

// Whether some bytes are a receipt that was cut short, lengthened or changed in one byte.
pub spec fn is_damaged_copy(written: [u8], receipt: [u8]) -> Bool {
  written != receipt
    and (written.is_prefix_of(receipt)
      or receipt.is_prefix_of(written)
      or (written.size == receipt.size
        and any at in 0..receipt.size { written == receipt.with_item_at(at, written[at]) }))
}

pub proof fn damage_shows(written: [u8], receipt: [u8]) {
  require is_intact(receipt), is_damaged_copy(written, receipt)

  claim not is_intact(written)

  // Any other size differs from the one that's written in it.
  if written.size == receipt.size {
    prove every at in 0..receipt.size {
      written != receipt.with_item_at(at, written[at]) or not is_intact(written)
    } by {
      change_shows(receipt, at, written[at])
    }
  }
}

proof fn change_shows(receipt: [u8], at: Int, byte: u8) {
  require is_intact(receipt), 0 <= at < receipt.size

  changed = receipt.with_item_at(at, byte)
  claim byte == receipt[at] or not is_intact(changed)

  end = receipt.size - checksum_size
  if at < end { crc.crc64_shows_change(0, receipt[..end], at, byte) }
}
