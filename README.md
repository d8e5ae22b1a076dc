# skiptree
Packs a tree into bytes, with each node followed by its children. Reaching a later child normally
means walking through all the earlier ones. Give `pack` some sample lookups and a byte budget, and it
adds shortcuts where those lookups waste the most steps. Cursors read the bytes in place, and use
whatever shortcuts they find.

Add it to your program with `stet add PATH/TO/THIS/FOLDER local/skiptree`.

```stet
import local/skiptree { Tree }

fn main() {
  var story = Tree("The road forks.")
  cave = story.add(story.root(), "Enter the cave.")
  for ending in ["Bats.", "Gold.", "A dragon."] { story.add(cave, ending) }
  story.add(story.root(), "Go home.")

  // A path is a list of child indexes. Repeat one to give it more weight.
  packed = skiptree.pack(story, [[1], [1], [0, 0]], budget: 1)
  Console.print("{packed.plain_steps} steps fell to {packed.steps}")  // 15 steps fell to 7

  // A device needs only the bytes.
  scene = skiptree.open(packed.bytes).find([1]) else panic("there's no such scene")
  Console.print(scene.value().utf8_lossy())  // Go home.

  // To check or search a whole story, walk it.
  for visit in skiptree.open(packed.bytes).walk() {
    Console.print("{"  ".repeat(visit.depth)}{visit.value.utf8_lossy()}")
    if visit.value == "Gold." { break }
  }
}
```

| Call | What it does |
|-|-|
| `Tree(value)`, `tree.root()`, `tree.add(parent, value)`, `tree.value(node)` | Build a tree of byte values, in any order and to any depth, with up to 2^32 nodes. |
| `pack(tree, lookups, budget, page_size = 1)` | Returns the `bytes`, and reports the `shortcuts`, their `added_bytes`, the `padding`, and the samples' `steps` and `plain_steps`. A budget of 0 adds no shortcuts. |
| `pack_with_ceiling(tree, lookups, budget, ceiling, page_size = 1)` | Also holds every lookup to `ceiling` steps. Returns that report as `packed`, with the `worst_steps` and their `worst_path`, or fails with a `Refusal`. |
| `open(bytes)` | Returns a cursor at the root. |
| `cursor.value()`, `cursor.child_count()` | Read the node. |
| `cursor.child(index)`, `cursor.find(path)` | Return a new cursor, or none if there's no such node. |
| `cursor.each_child(visit)` | Visits the children in one pass. It only lends each cursor, so use `child` for one that you'll keep. |
| `cursor.walk()` | Returns an iterator over the node and all its descendants. Each visit has a `depth`, a `value` and a `child_count`. |
| `cursor.steps` | The headers that were read on the way from the root. |

Opening or moving fails with `Damaged` if it meets bytes that can't be a tree. There's no checksum,
so damage can also give a wrong value. demo/main.stet packs and plays a longer story.

## A ceiling on every lookup
`pack` only speeds up lookups that are like the samples. If a device has a fixed time to turn a
page, give the most steps that any lookup from the root may take.

```stet
capped = skiptree.pack_with_ceiling(story, [[1]], budget: 2, ceiling: 4) catch refusal {
  match refusal {
    :too_low(lowest) => Console.print("Ask again with a ceiling of {lowest}.")
    :over_budget(enough) => Console.print("Ask again with a budget of {enough}.")
  }

  return
}

Console.print("{capped.packed.added_bytes} bytes added")  // 2 bytes added
Console.print("{capped.worst_steps} steps at {capped.worst_path}")  // 4 steps at [1]
```

- If `pack` would meet the ceiling, you get the same bytes. Otherwise the ceiling is paid for first,
  and the rest of the budget goes to the samples. Without any one of the shortcuts, the samples
  would take more steps or some path would pass the ceiling.
- **Time comes before the last few bytes for the samples.** A shortcut for the samples can free the
  bytes of one that the ceiling needed, so they're spent in rounds. With only a few bytes to spare,
  that could take thousands of rounds. So it stops after the work of 40 passes over a million nodes,
  or over the whole of a larger tree. That's 400 rounds for 100,000 nodes, and fewer if they price
  very many shortcuts. Only then may it leave out a shortcut that would still fit and help. The work
  is counted and not timed, so the bytes are the same on any machine.
- `worst_path` leads to the first node, in a walk's order, that takes the worst steps.
- `:too_low` names the lowest ceiling that can be met, which is the number of nodes on the longest
  path. `:over_budget` names the bytes that the ceiling adds with no samples, or the size of the
  pages that it adds if that's more. That budget or any larger one is enough for any samples. Each
  refusal also prints as a sentence.

The named budget isn't always the least possible. Against an exhaustive search of 1,500 trees of 6
to 16 nodes, it was exactly the least at every ceiling. A large tree has too many choices to keep
them all, so it was measured at about 15,000 ceilings, on drawn stories of 10,000 to a million
nodes: deep, wide, bushy and mixed. Each was compared with the fewest bytes that were known, either
from slower searches or, for plain long stories and books, from their shape. 99.5% were within 5% of
those.

| Bytes known to be enough | The worst that was measured |
|-|-|
| 50 or more | 12% more: 132,875 for 118,850 |
| 10 to 49 | 17% more: 14 for 12 |
| Under 10 | 33% more: 8 for 6. Three were over a fifth more, by 1 or 2 bytes |

**That's no guarantee.** Another tree may do worse.

## Padding to whole pages
If your flash is written a page at a time, give either way of packing a `page_size`, from 1 to
1,048,576. You get the packed tree, and then the fewest bytes of 255 that fill its last page. A
device opens them as they are, and needn't know the page size.

```stet
image = skiptree.pack(story, [[1], [1], [0, 2]], budget: 100, page_size: 16)
Console.print("{image.bytes.size} bytes, {image.padding} of padding")  // 80 bytes, 12 of padding
```

**A page that only the shortcuts need counts against the budget in full,** so they never make the
padded bytes longer by more than the budget. The story is 65 bytes. With pages of 66 it has room for
one byte of shortcuts, and a second takes a budget of 66. So with a budget of less than a page, you
can get fewer shortcuts than with no page size, or none, and a ceiling can be refused. Planning then
runs twice. `added_bytes` counts only the shortcuts, and never the padding.

## Walking a whole tree
**Use `walk` for bytes that you don't trust.** A walk of your own, by `each_child` or `child`, can
take quadratic time on a deep tree, and if it recurses it can run out of stack.

- A node comes before its children, and they come in order. Depths count from 0 at the cursor, and
  the walk never goes on to that node's siblings.
- It makes the same visits as a recursion by `each_child`, and fails with `Damaged` just when that
  would. After that, each call of `next` fails again.
- Values are read in place. You can stop at any visit, and nothing that's further on is checked.
- Its time grows in step with the bytes, whatever the shape and the shortcuts. A million nodes take
  5 to 60 ms.
- It takes 96 bytes for each level of depth that it reaches, on a 64-bit machine, and none for each
  node. They're in a list that doubles as it fills, so allow for up to three times that while it
  moves. A level can be just two packed bytes, so if memory is short, stop at a `depth` that you can
  afford.

## The shortcuts
A step is one node whose header a lookup reads. A node can have either of these, or both:
- **A length** lets a lookup pass over the node and all its descendants in one step.
- **A table** of offsets lets a lookup go straight to any child, or pass over the node by way of its
  last child.

Without them, a small leaf takes one byte more than its value, and a small branch two.
[format.stet](format.stet) describes the bytes.

`pack` keeps buying the shortcut that saves the most steps for each byte, counting the bytes by
which enclosing lengths and tables would grow. It takes back any that a later one makes useless. The
choice isn't always the best possible. Against an exhaustive search of 1,500 small trees, it was the
best for 98% of them, saved 99.9% of the possible steps in all, and saved 75% at worst. Other trees
can do far worse: **one more sample can leave the samples 90 times slower, with half of the budget
unspent.** Give a root three children, with 1,000, 1,000 and 3 leaves, and a budget of 4,000. The
samples [0, 999] and [1, 999] get two large tables that just fit, and with those bytes they and
[2, 2] take 11 steps in all. Make [2, 2] a sample too, and a small shortcut leaves no room for the
second table, so the three take 1,008 steps. A budget of 4,002 brings that down to 9. A larger
budget can also give more steps, so compare `steps` if you try several.

## Speed
`pack` uses several cores for a large tree, and gives the same bytes on any number of them. Cursors
use one, and a program that only reads carries no code for threads.

bench/story/main.stet builds a story of a million scenes (104 MB) in 60 ms. It packs that with
200,000 sample playthroughs, and then finds and plays 200,000 others. These times are on four cores,
and packing takes about twice as long on one.

| Budget | Time to pack | Steps in a sample | Time to find them all | Time to play them all |
|-:|-:|-:|-:|-:|
| 256 | 70 ms | 402 | 390 ms | 1,460 ms |
| 4,096 | 80 ms | 10 | 24 ms | 72 ms |
| 65,536 | 80 ms | 8 | 21 ms | 63 ms |

Times vary with the processor, and so may the gain from tuning the scan, which is nearly all the
work at a budget of 256. On one machine, tuning cut playing at that budget from 1,970 ms to 1,150.
On another it only went from about 4,200 ms to 3,750, and finding from 1,000 ms to 900. Packing
became at least five times faster on both.

The benchmark's peak is 311 MB, of which the tree is 118 MB, the pack 102 MB and its own lists about
60 MB. Over repeated rounds that rises to about 350 MB, as the runtime keeps freed blocks for reuse.

bench/main.stet tries other shapes. Each tree has a million nodes, and packs into 17 MB.

| Tree | Bytes added | Time to pack | Steps in a lookup | Time for a lookup |
|-|-:|-:|-:|-:|
| A story with 2 to 4 choices | 0 | 0.1 s | 312,483 | 1 ms |
| | 1,000 | 0.06 s | 33 | 0.2 µs |
| | 10,000 | 0.06 s | 8 | 0.1 µs |
| 333,000 children of one root | 1,419,605 | 0.1 s | 3 | 0.4 µs |
| 333,000 levels deep | 321,803 | 0.3 s | 207,238 | 4.5 ms |

Buying a shortcut at every level of a very deep tree takes longer for each level as it gets deeper.
That's up to about 3 s for a third of a million levels, and 45 s for two million.

`pack_with_ceiling` first plans as `pack` does. If that doesn't meet the ceiling, a million nodes
take 0.1 to 4 s in all, whatever the budget, and up to about 600 MB. A deep story of nine million
took 14 s and 3.3 GB. test/ceiling.stet tries several shapes.

## How it's checked
The claims are on the two ways to pack, `open`, the cursor's calls, the walk's and `Tree`'s, and in
[proved.stet](proved.stet). They speak of two plain descriptions: [subtree.stet](subtree.stet) has a
tree's bytes and steps, and [reading.stet](reading.stet) has what any bytes read as. Only the two
rules that are listed as checked rest on a check of the answer at run time.

**Proved,** for any tree, samples, budget and page size, whenever `pack` returns:
- Every path gives the value that was stored, and never `Damaged`. A path that isn't in the tree
  gives nothing. That holds with any shortcuts, and with any bytes after the tree's.
- `walk` from the root gives every stored node, once and in order, and never `Damaged`.
- The bytes are the tree's, and then `padding` bytes of 255. They fill a whole number of pages, and
  less than a page of them is padding.
- The shortcuts make the unpadded bytes longer by exactly `added_bytes`, which is within the budget.
  The padded bytes are at most the budget longer than a padded pack with no shortcuts.
- The bytes have just the reported shortcuts, and without any one of those the samples would take
  more steps.
- No lookup takes more steps than it would with no shortcuts, even if it wasn't a sample.
- `steps` and `plain_steps` are the samples' totals, and the cursor that `find` returns has taken
  the steps that were counted for its path. The padding itself adds no steps.
- A page size gives the same shortcuts and steps as no page size, if the budget covers any pages
  that those shortcuts add. If it doesn't, lookups can be slower than with no page size.

**Proved,** for any tree, samples, budget, ceiling and page size, unless `pack_with_ceiling` panics:
- The rules above hold for its pack too, with two exceptions. A shortcut may be there only for the
  ceiling, and the last rule, about a page size's shortcuts, is only tested.
- No path takes more than `worst_steps`. `worst_path` leads to a node that takes just that many, and
  no earlier path does.
- If `pack` meets the ceiling with that page size, it isn't refused, and gives the same bytes and
  report.
- It's refused as too low exactly when the ceiling is less than the number of nodes on the longest
  path, and names that number. No shortcuts could meet a lower one.
- A budget that it names is more than the one that it was given. With that or any larger one, it
  isn't refused at that page size, whatever the samples are.

**Checked on every call** of `pack_with_ceiling` that needs more than `pack` gives. The checks are
proved to mean this, and it panics rather than return a pack that fails one:
- No lookup takes more steps than the ceiling.
- Without any one of the shortcuts, the samples would take more steps or some path would pass the
  ceiling.

**Proved,** for any bytes, however damaged:
- Opening them and using a cursor never panics or reads outside them. Each call ends, and no cursor
  has taken more steps than there are bytes.
- `open`, `child` and `find` give the same nodes and steps as reading one header at a time, and fail
  just when that does. This covers the tuned scan.
- Unless it fails with `Damaged`, `child` returns a cursor exactly when the index is from 0 to one
  less than `child_count`.
- `each_child` visits what `child` returns, in order, up to the first child that's damaged. It fails
  if there is one, and not otherwise.
- A walk of your own, by `each_child` or `child`, visits no more nodes than there are bytes, even if
  it carries on after a call fails.
- `walk`, from any cursor, makes the same visits as a recursion by `each_child`, and fails just when
  that would. Each value is the one that `find` gives for that node's path.
- `walk` never panics or runs out of stack, and keeps one level for each depth down to its latest
  visit. It ends, with no more visits below its start than there are bytes, and each call of `next`
  reads at most one header.

The compiler also checks that `open`, `value`, `child_count`, `child` and `find` never allocate.

**Where the proofs stop:**
- That `pack` and `Tree.add` return, without a panic, is only tested. Their indexes, sums and
  `require` lines are checked at run time.
- A `pack` that added no shortcuts would meet every claim, so how well it chooses is only tested.
  So is how long it takes, by test/deep.stet.
- For `pack_with_ceiling`, these are only tested: that it returns without a panic, how well it
  chooses, and how long it takes. test/ceiling.stet and the scripts beside it that share its name
  do that, and two of them try budgets with only a few bytes to spare.
- `:over_budget` doesn't prove that your budget is too small, only that the named one is enough.
  That it's what the ceiling adds with no samples is only tested. That it's near the least is only
  tested too. test/ceiling_close.stet holds 210 drawn stories, of up to a million nodes, to a fifth
  more than bytes that `pack` shows to be enough.
- A ceiling limits steps, and not time. A step through a table also takes a binary search of it.
  Lookups in damaged bytes can pass the ceiling.
- `each_child` is proved with a closure that lists the children. Yours may still panic or loop, and
  a walk by recursion may run out of stack on a deep tree.
- The limit on your own walk counts nodes. Where there are no shortcuts, it can take time that's
  quadratic in the size of a deep tree, or of a wide one if it uses `child`.
- No claim covers running out of memory. The 96 bytes for a level of `walk` were measured by hand.
- The limit on `walk` counts headers. Its time, which includes a binary search for each child of a
  node with a table, is only tested, by test/walk.stet.
- reading.stet decodes a header or a table's entry with the cursor's own code in format.stet. That's
  proved right for the bytes of a tree. Which other bytes it refuses, and the offset in `Damaged`,
  are only tested.
- The proofs assume std's claims, and that a parallel loop gives the result of a plain one.

**Only tested:**
- On small random trees, with or without a ceiling, no shortcut that would fit and save the samples
  a step is left out. `pack` makes the same choices as the planner from before tuning, which is kept
  in tests/. Ties have a case that's worked by hand.
- Under a ceiling that `pack` doesn't meet, a page size gives the same shortcuts as no page size,
  unless they'd add pages that the budget doesn't cover. test/pages.stet pads a million nodes.
- The format has cases that are worked by hand, and a second plain version in model.tests.
- On damaged bytes, cursors fail at the same offsets as the plain cursor in tests/.
- `pack` really runs on several cores only in the scripts. test/cores.stet reads back every node of
  four trees of over 16 MB each. test/large.stet checks the samples on the three trees of
  bench/main.stet, and that their bytes haven't changed.

The lemmas are in proofs/, and `stet doc FILE --code` prints a file without its proof steps. With
no cache, `stet prove --thorough` takes about two minutes.
