import random

fn any_offer(edit rng: random.Rng, at: Int, rates: Int) -> Offer {
  rate = if rng.chance(0.02) { F64.infinity() } else { F64(rng.between(1, rates)) }
  Offer { rate, at: u32(at / 2), kind: ShortcutKind.all[at % 2] }
}

fn halved_or_dropped(offer: Offer) -> Offer? {
  if offer.at % 7 == 3 { none } else { Offer { ..offer, rate: offer.rate / 2.0 } }
}

test "offers come out as they would from one heap" (seed: u32) {
  var rng = random.new(seed)
  rates = [1, 5, 100_000][rng.below(3)]
  offers = List.filled_by(rng.below(1500), at => any_offer(edit rng, at, rates))
  var queue = Queue(offers), heap = Heap.of(offers, is_better)
  while heap.pop(is_better) is some(offer) {
    expect queue.pop() == offer and queue.size() == heap.size
    if rng.chance(0.3) {
      again = Offer { ..offer, rate: any_offer(edit rng, 0, rates).rate }
      queue.push(again)
      heap.push(again, is_better)
    }

    if rng.chance(0.005) {
      queue.reprice(halved_or_dropped)
      heap = Heap.of(heap.unordered().filter_map(halved_or_dropped), is_better)
    }
  }

  expect queue.pop() is none
}

test "the heap takes everything if the sample has only the very best offers" {
  size = 25 * sample_size
  offers = List.filled_by(size, at => Offer {
    rate: if at % 25 == 0 { 2.0 } else { 1.0 },
    at: u32(at),
    kind: :table,
  })

  var queue = Queue(offers)
  expect queue.pop() == offers[0] and queue.best.size == size - 1
}
