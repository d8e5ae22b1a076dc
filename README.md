# skiptree
Packs a tree into bytes, with each node followed by its children. Reaching a later child normally
means walking through all the earlier ones. Give `pack` some sample lookups and a byte budget, and it
adds shortcuts where those lookups waste the most steps. Cursors read the bytes in place, and use
whatever shortcuts they find.

Add it to your program with `stet add PATH/TO/THIS/FOLDER local/skiptree`.

```stet
import local/skiptree { Tree }

fn main() {
  var story = Tree("The road forks.")
  cave = story.add(story.root(), "Enter the cave.")
  for ending in ["Bats.", "Gold.", "A dragon."] { story.add(cave, ending) }
  story.add(story.root(), "Go home.")

  // A path is a list of child indexes. Repeat one to give it more weight.
  packed = skiptree.pack(story, [[1], [1], [0, 0]], budget: 1)
  Console.print("{packed.plain_steps} steps fell to {packed.steps}")  // 15 steps fell to 7

  // A device needs only the bytes.
  scene = skiptree.open(packed.bytes).find([1]) else panic("there's no such scene")
  Console.print(scene.value().utf8_lossy())  // Go home.
}
```

| Call | What it does |
|-|-|
| `Tree(value)`, `tree.root()`, `tree.add(parent, value)`, `tree.value(node)` | Build a tree of byte values, in any order and to any depth, with up to 2^32 nodes. |
| `pack(tree, lookups, budget)` | Returns the `bytes`, and reports the `shortcuts`, their `added_bytes`, and the samples' `steps` and `plain_steps`. A budget of 0 adds none. |
| `open(bytes)` | Returns a cursor at the root. |
| `cursor.value()`, `cursor.child_count()` | Read the node. |
| `cursor.child(index)`, `cursor.find(path)` | Return a new cursor, or none if there's no such node. |
| `cursor.each_child(visit)` | Visits the children in one pass. |
| `cursor.steps` | The headers that were read on the way from the root. |

Opening or moving fails with `Damaged` if it meets bytes that can't be a tree. There's no checksum,
so damage can also give a wrong value. demo/main.stet packs and plays a longer story.

## The shortcuts
A step is one node whose header a lookup reads. A node can have either of these, or both:
- **A length** lets a lookup pass over the node and all its descendants in one step.
- **A table** of offsets lets a lookup go straight to any child, or pass over the node by way of its
  last child.

Without them, a small leaf takes one byte more than its value, and a small branch two.
[format.stet](format.stet) describes the bytes.

`pack` keeps buying the shortcut that saves the most steps for each byte, counting the bytes by which
enclosing lengths and tables would grow. It takes back any that a later one makes useless. The
choice isn't always the best possible. Against an exhaustive search of 1,500 small trees, it was the
best for 98% of them, saved 99.9% of the possible steps in all, and saved 75% at worst.

## Speed
`pack` uses several cores for a large tree, and gives the same bytes on any number of them. Cursors
use one, and a program that only reads carries no code for threads.

bench/story/main.stet builds a story of a million scenes (104 MB) in 60 ms. It packs that with
200,000 sample playthroughs, and then finds and plays 200,000 others. These times are on four cores,
and packing takes about twice as long on one.

| Budget | Time to pack | Steps in a sample | Time to find them all | Time to play them all |
|-:|-:|-:|-:|-:|
| 256 | 70 ms | 402 | 390 ms | 1,460 ms |
| 4,096 | 80 ms | 10 | 23 ms | 64 ms |
| 65,536 | 80 ms | 8 | 19 ms | 50 ms |

Its peak is 311 MB, of which the tree is 118 MB, the pack 102 MB and the benchmark's own lists about
60 MB. Over repeated rounds that rises to about 350 MB, as the runtime keeps freed blocks for reuse.

bench/main.stet tries other shapes. Each tree has a million nodes, and packs into 17 MB.

| Tree | Bytes added | Time to pack | Steps in a lookup | Time for a lookup |
|-|-:|-:|-:|-:|
| A story with 2 to 4 choices | 0 | 0.1 s | 312,483 | 1 ms |
| | 1,000 | 0.06 s | 33 | 0.2 µs |
| | 10,000 | 0.06 s | 8 | 0.1 µs |
| 333,000 children of one root | 1,419,605 | 0.1 s | 3 | 0.2 µs |
| 333,000 levels deep | 321,803 | 1.1 s | 207,238 | 4.5 ms |

## How it's checked
**Proved,** for any bytes, however damaged:
- Opening them and using a cursor never panics or reads outside them.
- `child` and `find` always finish, and no cursor has taken more steps than there are bytes.
- Unless it fails with `Damaged`, `child` returns a cursor exactly when the index is from 0 to one
  less than `child_count`.

The compiler also checks that `open`, `value`, `child` and `find` never allocate.

**Checked on every call** of `pack`, which panics otherwise: the bytes that it wrote exceed the size
that it measured without shortcuts by exactly `added_bytes`, which is within the budget.

**Only tested,** on random trees against a plain model in model.tests:
- Every path gives the value that was stored, with or without shortcuts, and never `Damaged`.
- The bytes are no more than the budget longer than the model's bytes without shortcuts.
- Without any one of the chosen shortcuts, the samples would take more steps.
- No shortcut that would fit and help is left out, and none makes any lookup take more steps.
- The reported steps are the ones that cursors take.

**Also only tested,** against the plain code from before tuning, which is kept in tests/:
- `pack` chooses the same shortcuts, and reports the same bytes and steps.
- Cursors give the same values, steps and failures, on whole and on damaged bytes.

test/large.stet checks the budget, the samples' values and their steps on the three trees of
bench/main.stet, and that their bytes haven't changed. It's the only test in which `pack` really
runs on several cores.
