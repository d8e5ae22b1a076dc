// Pads packs of a million nodes to the largest pages, and reads them back.
import skiptree { Packed }
import ../bench/main as bench
import ./support/samples

const largest_page = 1_048_576

fn check(work: bench.Workload, packed: Packed, budget: Int, page_size: Int) {
  Console.print("{work.name}: {packed.added_bytes} bytes added, and {packed.padding} of padding")
  if packed.bytes.size % page_size != 0 { panic("the last page isn't full") }
  if packed.padding >= page_size { panic("there's too much padding") }
  if packed.bytes.last_items(packed.padding).any(byte => byte != 255) { panic("it isn't erased") }

  plain = skiptree.pack(work.tree, [], 0, page_size)
  if packed.bytes.size - plain.bytes.size > budget { panic("over the budget") }

  samples.replay(work, packed)
  if node_count(packed.bytes) != node_count(plain.bytes[..plain.bytes.size - plain.padding]) {
    panic("the walk has changed")
  }
}

fn node_count(bytes: [u8]) -> Int {
  var count = 0
  for _ in skiptree.open(bytes).walk() { count += 1 }
  count
}

// The samples want more shortcuts than fit in the tree's last page, so each call plans twice.
fn pack_with_less_than_a_page_to_spend() {
  work = bench.story(1_000_000, 100_000)
  (budget, page_size) = (65_535, 65_536)
  room = skiptree.pack(work.tree, [], 0, page_size).padding
  if skiptree.pack(work.tree, work.lookups, budget).added_bytes <= room { panic("they'd all fit") }
  check(work, skiptree.pack(work.tree, work.lookups, budget, page_size), budget, page_size)

  capped = skiptree.pack_with_ceiling(work.tree, work.lookups, budget, 500, page_size)
  check(work, capped.packed, budget, page_size)
}

// The root's table takes 1.4 MB, which is more than any one page.
fn ask_again_for_whole_pages() {
  work = bench.wide(1_000_000, 100_000)
  _ = skiptree.pack_with_ceiling(work.tree, work.lookups, 0, 4, largest_page) catch refusal {
    :over_budget(enough) = refusal else panic("the ceiling can be met")
    capped = skiptree.pack_with_ceiling(work.tree, work.lookups, enough, 4, largest_page)
    check(work, capped.packed, enough, largest_page)
    check(work, skiptree.pack(work.tree, work.lookups, enough, largest_page), enough, largest_page)
    return
  }

  panic("it wasn't refused")
}

fn main() {
  pack_with_less_than_a_page_to_spend()
  ask_again_for_whole_pages()
}
