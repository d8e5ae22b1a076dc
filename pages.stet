// Pads a pack to whole flash pages, and works out what shortcuts then cost. One byte of them that
// spills into a new page makes the pack longer by all of that page.

pub const largest_page_size = 1 << 20

// How erased flash reads.
const erased: u8 = 255

pub type PageSize = Int where 1 <= it <= largest_page_size

// The size of the fewest pages that hold this many bytes.
pub spec fn whole_pages(size: Int, page_size: PageSize) -> Int {
  claim result % page_size == 0, size <= result < size + page_size

  size.ceil_div(page_size) * page_size
}

// Whether the bytes are the contents, and then just enough of 255 to end on a page.
pub spec fn is_padded(bytes: [u8], contents: [u8], page_size: PageSize) -> Bool {
  contents.is_prefix_of(bytes)
    and bytes.size == whole_pages(contents.size, page_size)
    and every at in contents.size..bytes.size { bytes[at] == 255 }
}

// Adds the fewest bytes that fill the last page, and returns how many that took.
pub fn pad(edit bytes: List<u8>, page_size: PageSize) -> Int {
  claim is_padded(bytes, old bytes, page_size), result == bytes.size - (old bytes).size

  padding = bytes.size.round_up(page_size) - bytes.size
  bytes.grow_by(padding, erased)
  padding
}

// The size of a page, and that of a tree with no shortcuts and no padding.
pub data Paging { page_size: PageSize, plain_size: Size }

// How much longer shortcuts make a pack, before or after padding, whichever is more.
pub spec fn lengthening(plain_size: Int, added_bytes: Int, page_size: PageSize) -> Int {
  padded_size = whole_pages(plain_size + added_bytes, page_size)
  max(added_bytes, padded_size - whole_pages(plain_size, page_size))
}

pub spec fn Paging.covers(self, budget: Int, added_bytes: Int) -> Bool {
  lengthening(@plain_size, added_bytes, @page_size) <= budget
}

// The least budget that covers this many bytes of shortcuts.
pub fn Paging.budget_for(self, added_bytes: Int) -> Int {
  claim result == lengthening(@plain_size, added_bytes, @page_size)

  padded_size = (@plain_size + added_bytes).round_up(@page_size)
  max(added_bytes, padded_size - @plain_size.round_up(@page_size))
}

// The most bytes of shortcuts that a budget covers. They can use what's left of the tree's last
// page, and as many more pages as the budget pays for in full.
pub fn Paging.room(self, budget: Int) -> Int {
  require budget >= 0

  claim 0 <= result <= budget
  claim every added_bytes: Int { @covers(budget, added_bytes) == (added_bytes <= result) }

  left_in_page = @plain_size.round_up(@page_size) - @plain_size
  odd_bytes = budget % @page_size
  budget - odd_bytes + min(odd_bytes, left_in_page)
}
