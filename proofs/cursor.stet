part of cursor

// What `read_header` makes of a header that the fast scan passes over.
proof fn ordinary_header(bytes: [u8], at: Size, next: Int, shape: Int) {
  require at + 2 <= bytes.size <= 1 << 48

  low = Int(bytes[at])
  high = Int(bytes[at + 1])

  require low < 128 or high < 128
  require next == (2 * at + low + 3) / 2 + (if low >= 128 { high * 64 - 63 } else { 0 })
  require next + 8 < bytes.size
  require shape == if low % 2 == 1 { Int(bytes[next - 1]) } else { 0 }
  require shape < 128, shape % 16 == 0

  claim header_at(bytes, at) is some(node)
    and node.header_end == next
    and node.table_width == 0
    and node.child_count == shape / 16 + low % 2
    and node.node_end == if low % 2 == 1 { none } else { next }
}
