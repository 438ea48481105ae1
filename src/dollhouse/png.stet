// Writes a PNG file, without compressing it.

import crc

const signature: [u8; 8] = [0x89, 'P', 'N', 'G', '\r', '\n', 0x1a, '\n']

// Each row has a byte each for red, green and blue, for each of its pixels.
pub fn encode(rows: [List<u8>]) -> List<u8> {
  require rows.size > 0, rows[0].size > 0

  var header = List<u8>(), lines = List<u8>(), file = copy signature[..]
  header.put_be32(u32(rows[0].size / 3))
  header.put_be32(u32(rows.size))
  header.extend([8, 2, 0, 0, 0])  // 8 bits a channel, RGB, and not interlaced
  for row in rows {
    lines.push(0)  // no filter
    lines.extend(row)
  }

  add_chunk(edit file, "IHDR", header)
  add_chunk(edit file, "IDAT", zlib_stored(lines))
  add_chunk(edit file, "IEND", [])
  file
}

fn add_chunk(edit file: List<u8>, kind: Str, contents: [u8]) {
  file.put_be32(u32(contents.size))
  file.extend(kind)
  file.extend(contents)
  file.put_be32(crc.crc32(crc.crc32(0, kind), contents))
}

fn zlib_stored(bytes: [u8]) -> List<u8> {
  var stream: List<u8> = [0x78, 0x01], left = bytes.size
  for block in bytes.chunks(0xffff) {
    left -= block.size
    stream.push(if left == 0 { 1 } else { 0 })
    stream.put_le16(u16(block.size))
    stream.put_le16(~u16(block.size))
    stream.extend(block)
  }

  stream.put_be32(adler32(bytes))
  stream
}

fn adler32(bytes: [u8]) -> u32 {
  var low: u32 = 1, high: u32 = 0
  for byte in bytes {
    low = (low + byte) % 65521
    high = (high + low) % 65521
  }

  (high << 16) | low
}
