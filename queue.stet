// Hands out offers, best first. Most offers are priced again or dropped before their turn comes, so
// only the best few are kept in a heap. The rest stay in the tree's order, which is also the
// fastest one to price them in.
import ./format { ShortcutKind }

// The heap takes about one in this many of the offers that are waiting.
const heap_share = 20

// How many offers are looked at, to guess where that share ends.
const sample_size = 200

// One shortcut can make thousands of offers stale. Pricing the whole queue again costs about as
// much as popping one offer in this many.
const sweep_ratio = 32

// A shortcut that could be bought, and the steps that it saved for each byte when last priced.
pub data Offer { rate: F64, at: u32, kind: ShortcutKind }

// Every offer in `best` is better than `cutoff`, and none in `waiting` is.
pub type Queue {
  best: Heap<Offer> = Heap(),
  waiting: List<Offer>,
  cutoff: Offer = unbeatable,
  // How many offers have been found stale since they were all last priced.
  stale_count: Int = 0,
}

const unbeatable = Offer { rate: F64.infinity(), at: 0, kind: :length }
const worthless = Offer { rate: -F64.infinity(), at: 0, kind: :length }

// Ties go to the node nearer the root, whose shortcut is likelier to help other lookups too.
fn is_better(a: Offer, b: Offer) -> Bool {
  if a.rate != b.rate { a.rate > b.rate } else { (a.at, Int(a.kind)) < (b.at, Int(b.kind)) }
}

pub fn Queue.new(take offers: List<Offer>) -> Queue { Queue { waiting: offers } }

pub fn Queue.size(self) -> Int { @best.size + @waiting.size }

pub fn Queue.push(edit self, offer: Offer) {
  if is_better(offer, @cutoff) { @best.push(offer, is_better) } else { @waiting.push(offer) }
}

pub fn Queue.pop(edit self) -> Offer? {
  if @best.is_empty() { @refill() }
  @best.pop(is_better)
}

// Notes that an offer that was popped had gone stale. Once enough have, it reprices the rest.
pub inline fn Queue.count_stale(edit self, fresh: fn(Offer) -> Offer?) {
  @stale_count += 1
  if @stale_count > @size() / sweep_ratio { @reprice(fresh) }
}

// Replaces each offer with what `fresh` returns for it, or drops it if that's none.
inline fn Queue.reprice(edit self, fresh: fn(Offer) -> Offer?) {
  @waiting.extend(@best.unordered())
  @best.clear()
  @cutoff = unbeatable
  @stale_count = 0

  var kept = 0
  for at in 0..@waiting.size {
    @waiting[kept] = fresh(@waiting[at]) else continue
    kept += 1
  }

  @waiting.truncate(kept)
}

fn Queue.refill(edit self) {
  var best = List<Offer>()
  if @waiting.size > sample_size {
    // The stride is odd, since lengths and tables tend to alternate.
    stride = (@waiting.size / sample_size) | 1
    var sample = List.filled_by(@waiting.size / stride, k => @waiting[k * stride])
    sample.sort_with(is_better)
    cutoff = sample[sample.size / heap_share]
    @waiting.retain(offer => {
      is_best = is_better(offer, cutoff)
      if is_best { best.push(offer) }
      not is_best
    })

    @cutoff = cutoff
  }

  // Taking too few, time after time, would be quadratic.
  if best.size <= @waiting.size / (8 * heap_share) {
    best.append(@waiting.take())
    @cutoff = worthless
  }

  @best = Heap.of(best, is_better)
}
