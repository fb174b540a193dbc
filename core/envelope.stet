// What goes around a receipt's contents, to show damage and to name their version.
//
//   8 bytes   "batchchk"
//   8 bytes   the size of the whole receipt
//   4 bytes   the version
//             the contents
//   8 bytes   the CRC-64 of all that comes before
//
// Numbers are little-endian. This much has to stay the same in every version, or one would take
// another's receipts for damaged ones.
import crc
import ./refusal { Refusal }

// Raise this whenever the same records would get another receipt, or a receipt another meaning.
const version: u32 = 1

const magic = "batchchk"
const size_at = 8
const version_at = 16
const header_size = 20
const checksum_size = 8

pub fn wrap(contents: [u8]) -> List<u8> {
  var receipt = copy magic.bytes
  receipt.put_le64(u64(header_size + contents.size + checksum_size))
  receipt.put_le32(version)
  receipt.extend(contents)
  receipt.put_le64(crc.crc64(0, receipt))
  receipt
}

// Returns the contents.
pub fn unwrap(receipt: [u8]) -> [u8] fails Refusal {
  if not is_intact(receipt) { fail :damaged }
  if receipt.load_le32(version_at) != version { fail :other_version }
  receipt[header_size..receipt.size - checksum_size]
}

// The size shows any cut or addition, which a checksum alone would only be likely to.
fn is_intact(receipt: [u8]) -> Bool {
  end = receipt.size - checksum_size
  end >= header_size
    and receipt.starts_with(magic)
    and receipt.load_le64(size_at) == receipt.size
    and receipt.load_le64(end) == crc.crc64(0, receipt[..end])
}
