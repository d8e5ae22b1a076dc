// The sizes that the code works out are those of the bytes in subtree.stet.
part of sizes

proof fn varint_size_by_bits(n: Int) {
  claim if 0 <= n < 1 << 63 { varint(n).size == ((n | 1).bit_width() + 6) / 7 }

  if 0 <= n < 1 << 63 and n >= 128 { varint_size_by_bits(n / 128) }
}

// The bytes that shortcuts take in the header of a node that has these numbers.
pub spec fn cost(
  child_count: Int,
  children_size: Int,
  last_offset: Int,
  shortcuts: Shortcuts,
) -> Int {
  claim result >= 0

  length = if shortcuts.has_length { varint(children_size).size } else { 0 }
  table = if shortcuts.has_table { max(child_count - 1, 0) * digit_count(last_offset) } else { 0 }
  length + table
}

proof fn same_group(a: Int, b: Int) {
  require a >= 0, b >= 0, a / 128 == b / 128

  claim varint(a).size == varint(b).size
}

pub proof fn head_measures(value: [u8], has_children: Bool) {
  claim head_and_value(value, has_children).size == head_size(value.size)
}

pub proof fn subtree_measures(tree: Subtree) {
  count = tree.children.size
  claim count > 0 or tree.bytes().size == head_size(tree.value.size)
  claim if count > 0 {
    tree.bytes().size
      == head_size(tree.value.size)
        + varint((count - 1) * 16).size
        + cost(count, tree.offset(count), tree.offset(count - 1), tree.shortcuts)
        + tree.offset(count)
  }

  layout_of(tree)
  head_measures(tree.value, count > 0)
  width = min(table_width(tree.shortcuts, tree.sizes()), 7)
  if count > 0 {
    same_group((count - 1) * 16, (count - 1) * 16 + width * 2 + Int(tree.shortcuts.has_length))
  }
}
