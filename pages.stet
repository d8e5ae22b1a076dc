// Pads a pack to whole flash pages, and works out what shortcuts then cost. One byte of them that
// spills into a new page makes the pack longer by all of that page.

pub const largest_page_size = 1 << 20

// How erased flash reads.
const erased: u8 = 255

pub type PageSize = Int where 1 <= it <= largest_page_size

// Adds the fewest bytes that fill the last page, and returns how many that took.
pub fn pad(edit bytes: List<u8>, page_size: PageSize) -> Int {
  padding = bytes.size.round_up(page_size) - bytes.size
  bytes.grow_by(padding, erased)
  padding
}

// The size of a page, and that of a tree with no shortcuts and no padding.
pub data Paging { page_size: PageSize, plain_size: Size }

// The least budget that allows this many bytes of shortcuts. It has to cover both those bytes and
// any pages that they add.
pub fn Paging.budget_for(self, added_bytes: Int) -> Int {
  padded_size = (@plain_size + added_bytes).round_up(@page_size)
  max(added_bytes, padded_size - @plain_size.round_up(@page_size))
}

// The most bytes of shortcuts that a budget allows. They can use what's left of the tree's last
// page, and as many more pages as the budget pays for in full.
pub fn Paging.room(self, budget: Int) -> Int {
  require budget >= 0

  left_in_page = @plain_size.round_up(@page_size) - @plain_size
  odd_bytes = budget % @page_size
  budget - odd_bytes + min(odd_bytes, left_in_page)
}
