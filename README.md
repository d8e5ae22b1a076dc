# skiptree
This package is for programs that keep a large tree on a small device, such as the branching scenes
of an interactive story. You pack the tree into bytes ahead of time, and the device reads them in
place.

Each node is followed by its children, so reaching a later child normally means walking through all
the earlier ones. Give `pack` some sample lookups and a budget of bytes, and it adds shortcuts where
those lookups waste the most steps. Every path gives the same value with or without them.

## Packing a story and reading it
Add the package to your program with `stet add PATH/TO/THIS/FOLDER local/skiptree`. This is a whole
program:

```stet
import local/skiptree { Tree }

fn main() {
  var story = Tree("The road forks.")
  cave = story.add(story.root(), "Enter the cave.")
  for ending in ["Bats.", "Gold.", "A dragon."] { story.add(cave, ending) }
  story.add(story.root(), "Go home.")

  // A path is a list of child indexes. Repeat one to give it more weight.
  packed = skiptree.pack(story, [[1], [1], [0, 0]], budget: 1)
  Console.print("{packed.plain_steps} steps fell to {packed.steps}")  // 15 steps fell to 7

  // A device needs only the bytes.
  scene = skiptree.open(packed.bytes).find([1]) else panic("there's no such scene")
  Console.print(scene.value().utf8_lossy())  // Go home.

  // To check or search a whole story, walk it.
  for visit in skiptree.open(packed.bytes).walk() {
    Console.print("{"  ".repeat(visit.depth)}{visit.value.utf8_lossy()}")
    if visit.value == "Gold." { break }
  }
}
```

| Call | What it does |
|-|-|
| `Tree(value)`, `tree.root()`, `tree.add(parent, value)`, `tree.value(node)` | Build a tree of byte values, in any order and to any depth, with up to 2^32 nodes. |
| `pack(tree, lookups, budget, page_size = 1)` | Returns the `bytes`, and reports the `shortcuts`, their `added_bytes`, the `padding`, and the samples' `steps` and `plain_steps`. A budget of 0 adds no shortcuts. |
| `pack_with_ceiling(tree, lookups, budget, ceiling, page_size = 1)` | Also holds every lookup to `ceiling` steps. Returns that report as `packed`, with the `worst_steps` and their `worst_path`, or fails with a `Refusal`. |
| `open(bytes)` | Returns a cursor at the root. |
| `cursor.value()`, `cursor.child_count()` | Read the node. |
| `cursor.child(index)`, `cursor.find(path)` | Return a new cursor, or none if there's no such node. |
| `cursor.each_child(visit)` | Visits the children in one pass. It only lends each cursor, so use `child` for one that you'll keep. |
| `cursor.walk()` | Returns an iterator over the node and all its descendants. Each visit has a `depth`, a `value` and a `child_count`. |
| `cursor.steps` | Counts the headers that were read on the way from the root. |

Opening or moving fails with `Damaged` if it meets bytes that can't be a tree. There's no checksum,
so damage can also give a wrong value. demo/main.stet packs and plays a longer story.

## The shortcuts
A step is one header that a lookup reads, whether its node is on the path or in the way. A jump adds
no step of its own. A node can have either of these shortcuts, or both:
- **A length** lets a lookup pass over the node and all its descendants in one step.
- **A table** of offsets lets a lookup go straight to any child, or pass over the node by way of its
  last child.

Without them, a small leaf takes one byte more than its value, and a small branch two.
[format.stet](format.stet) describes the bytes. The same arguments always give the same bytes, or
the same refusal, on any machine and any number of cores.

`pack` is greedy. It keeps buying the shortcut that saves the most steps for each byte, and takes
back any that a later one makes useless. Against an exhaustive search of 1,500 small trees, its
choice was the best for 98% of them, and saved 75% of the possible steps at worst.

Other trees can do far worse: **one more sample can leave the samples 90 times slower, with half of
the budget unspent.** Give a root three children, with 1,000, 1,000 and 3 leaves, and a budget of
4,000. The samples [0, 999] and [1, 999] get two large tables that just fit, and with those bytes
they and [2, 2] take 11 steps in all. Make [2, 2] a sample too, and a small shortcut leaves no room
for the second table, so the three take 1,008 steps. A budget of 4,002 brings that down to 9. A
larger budget can also give more steps, so compare `steps` if you try several.

## A ceiling on every lookup
`pack` only speeds up lookups that are like the samples. If a device has a fixed time to turn a
page, give the most steps that any lookup from the root may take. This continues the first example,
at the end of its `main`:

```stet
capped = skiptree.pack_with_ceiling(story, [[1]], budget: 2, ceiling: 4) catch refusal {
  match refusal {
    :too_low(lowest) => Console.print("Ask again with a ceiling of {lowest}.")
    :over_budget(enough) => Console.print("Ask again with a budget of {enough}.")
  }

  return
}

Console.print("{capped.packed.added_bytes} bytes added")  // 2 bytes added
Console.print("{capped.worst_steps} steps at {capped.worst_path}")  // 4 steps at [1]
```

- If `pack` would meet the ceiling with the same page size, you get its bytes. Otherwise the ceiling
  is paid for first, even if the samples are slower for it, and they get the rest of the budget.
- `worst_path` leads to the first node, in a walk's order, that takes the worst steps.
- A ceiling below the number of nodes on the longest path is `:too_low`, whatever the budget, and
  that refusal names the lowest one that can be met.
- `:over_budget` names the bytes that the ceiling adds with no samples, or the size of the pages
  that it adds if that's more. That budget or any larger one is enough for any samples. Both
  refusals print as sentences.
- A ceiling limits steps, and not time, since a step through a table also takes a binary search of
  it. Lookups in damaged bytes can pass the ceiling.

**A shortcut that would fit and help is left out only if the work reaches its limit.** One for the
samples can free bytes that the ceiling needed, so spare bytes are spent in rounds, and with only a
few to spare there could be thousands. The rounds stop after the work of 40 passes over a million
nodes, or over the whole of a larger tree. That's at most about 400 rounds for 100,000 nodes.

**The named budget isn't always the least possible.** It was the least at every ceiling of 1,500
trees of 6 to 16 nodes. It was also measured at about 15,000 ceilings on stories of 10,000 to a
million nodes, against the fewest bytes that were known to be enough, and 99.5% were within 5%.
That's no guarantee, and another tree may do worse than these:

| Bytes known to be enough | The worst that was measured |
|-|-|
| 50 or more | 12% more: 132,875 for 118,850 |
| 10 to 49 | 17% more: 14 for 12 |
| Under 10 | 33% more: 8 for 6. Three were over a fifth more, by 1 or 2 bytes |

## Padding to whole pages
If your flash is written a page at a time, give either way of packing a `page_size`, from 1 to
1,048,576. You get the packed tree, and then the fewest bytes of 255 that fill its last page. A
device opens them as they are, and needn't know the page size. This also continues the first
example's `main`:

```stet
image = skiptree.pack(story, [[1], [1], [0, 2]], budget: 100, page_size: 16)
Console.print("{image.bytes.size} bytes, {image.padding} of padding")  // 80 bytes, 12 of padding
```

The story is 65 bytes, and the 80 are those, 3 `added_bytes` and the `padding`.

**A page that only the shortcuts need counts against the budget in full.** With pages of 66, the
story has room for one byte of shortcuts, and a second takes a budget of 66. So a page size can give
you fewer shortcuts and slower lookups, or a refusal, or a larger named budget.

## Walking a whole tree
**Use `walk` for bytes that you don't trust.** Its time grows in step with the bytes. A walk of your
own, by `each_child` or `child`, can take quadratic time, and a recursive one can run out of stack.

- A node comes before its children, and they come in order. Depths count from 0 at the cursor, and
  the walk never goes on to that node's siblings.
- You can stop at any visit, and nothing that's further on is checked. Once a walk has failed with
  `Damaged`, each call of `next` fails again.
- It has no limit on depth. On a 64-bit machine each level takes 96 bytes, or up to three times that
  while their list grows. A level can be just two packed bytes, so if memory is short, stop at a
  `depth` that you can afford.

## Speed and memory
Packing a large tree uses several cores. Cursors use one, and a program that only reads carries no
code for threads. These times are for a million nodes on four cores, and vary with the processor.
The programs in bench/ measure packing and lookups on yours.

| Tree | Bytes added | Time to pack | Steps in a lookup | Time for a lookup |
|-|-:|-:|-:|-:|
| A story with 2 to 4 choices | 0 | 0.1 s | 312,483 | 1 ms |
| | 1,000 | 0.06 s | 33 | 0.2 µs |
| | 10,000 | 0.06 s | 8 | 0.1 µs |
| 333,000 children of one root | 1,419,605 | 0.1 s | 3 | 0.4 µs |
| 333,000 levels deep | 321,803 | 0.3 s | 207,238 | 4.5 ms |

- Building and packing a story of 104 MB peaks at 310 to 350 MB. A walk of a million nodes takes 5
  to 60 ms.
- Buying a shortcut at every level of a very deep tree takes up to about 3 s for a third of a
  million levels, and 45 s for two million.
- With a ceiling that `pack` doesn't meet, a million nodes take 0.1 to 4 s, whatever the budget, and
  up to about 600 MB. A deep story of nine million took 14 s and 3.3 GB.

## What is proved, and what is only tested
The claims are on the calls in [skiptree.stet](skiptree.stet), on those of a tree, a cursor and a
walk, and in [proved.stet](proved.stet). They assume std's claims, that a parallel loop gives the
result of a plain one, and that memory doesn't run out.

**These are proved of every pack that either call returns:**
- Every path gives the value that was stored, or nothing if it isn't in the tree. `walk` from the
  root gives every node, once and in order. Neither fails with `Damaged`.
- The shortcuts keep to the budget, before and after padding. The bytes fill whole pages, and less
  than a page of them is padding.
- The report is true, including the worst steps and their path.
- No lookup takes more steps than it would with no shortcuts, and padding adds none.

**These are also proved, of calls that don't panic:**
- Without any one of `pack`'s shortcuts, the samples would take more steps. A page size changes its
  shortcuts only if they'd add a page that the budget doesn't cover.
- If `pack` meets a ceiling, `pack_with_ceiling` gives the same pack.
- A ceiling is refused as too low exactly when no shortcuts could meet it. If you ask again with the
  number that a refusal named, you aren't refused for that reason again.

**These are proved for any bytes, however damaged:**
- `open`, a cursor's calls and `walk` always end, and never panic or read outside the bytes. That
  doesn't cover the closure that you give `each_child`.
- `open`, `child`, `find`, `each_child` and `walk` agree with reading one header at a time, and fail
  just when that does. Each value in a walk is the one that `find` gives for its path.
- No walk, even one of your own, visits more descendants than there are bytes.

The compiler also checks that `open`, `value`, `child_count`, `child` and `find` never allocate.

**Two rules are checked on every call** of `pack_with_ceiling` that needs more than `pack` gives,
and it panics rather than break one. No lookup passes the ceiling. Without any one of the shortcuts,
the samples would take more steps or some path would pass it.

**The rest is only tested:**
- Building and packing a tree return without a panic.
- The shortcuts are well chosen, and none that would fit and help is left out. A `pack` that added
  none would meet every claim.
- The named budget is what the ceiling adds with no samples, and is near the least. `:over_budget`
  doesn't prove that your own budget is too small.
- Under a ceiling that `pack` doesn't meet, a page size changes the shortcuts only if they'd add a
  page that the budget doesn't cover.
- Damaged headers and tables are refused, at the right offsets. The proofs share the cursor's code
  for decoding those, which is only proved right for the bytes of a tree.
- Packing and walking large trees take seconds at most, and packing works on several cores. The
  figures for time and memory above were measured by hand.

`stet prove --thorough` runs the proofs, whose lemmas are in proofs/. `stet test --thorough` runs
the tests, which compare the package with the plain versions in model.tests and tests/. Add
`--scripts` to run the large trees in test/ too.
