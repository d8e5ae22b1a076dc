# Reviews

## 2027-01-09, at a54a029

### What I tried
- 187,000 calls of both ways of packing, on random trees of up to 150 nodes, with values near each
  wider number, samples that lead nowhere, and several page sizes. Each pack matched a separate
  model's bytes, added bytes and steps. None had a useless shortcut, or left out one that would fit
  and help. No call panicked.
- Fifteen shapes of a million nodes, and 1,900 trees that repeat one small part, so that offers tie.
  I varied the budget and the ceiling, and compared answers and times. The slowest call took 4 s.
- Ceilings taken from a pack that was known to meet them. That found the bug below.
- Walks of two million damaged or cut-off copies of a padded story, and of a million levels, from a
  program that imports the package. None panicked or hung.

### Bug: on a long story, a ceiling is refused at nearly four times the budget that it needs
The story has 900,001 scenes. Each of 200,000 turns has a short side path, a way on and an ending.

```stet
var tree = Tree("scene"), here = tree.root()
for turn in 0..200_000 {
  var side = tree.add(here, "scene")
  next = tree.add(here, "scene")
  tree.add(here, "scene")
  for _ in 0..turn % 4 { side = tree.add(side, "scene") }
  here = next
}

// With these samples it succeeds: 66,666 bytes added, and a worst of 558,364 steps.
var samples = List.filled_by(8, k => List.filled(25_000 * k, 1) + [2])
samples.push(List.filled(200_000, 1))
known = skiptree.pack_with_ceiling(tree, samples, budget: 66_666, ceiling: 560_000)

// With none, it fails with :over_budget(301_889).
capped = skiptree.pack_with_ceiling(tree, [], budget: 250_000, ceiling: 560_000)
```

- **The right answer** is a pack that adds about 66,666 bytes or fewer, since the first call shows
  that those meet the ceiling. The ceiling's ticket (in cefe9b2) says that the named budget "should
  be close" to the least. README.md gives 5% for its tested trees, and allows twice the need only
  for a very deep tree "that needs only a few dozen bytes".
- **The program** refuses, and names 301,889, which is 4.5 times as much. Given that budget or more,
  it spends all 301,889 bytes, so 235 KB of flash is wasted without warning.
- It grows with the tree. With 100,000 turns and a ceiling of 280,000, it names 60,671 where 33,333
  will do. At 20,000 turns I found no such case.

### For the owner to decide
README.md or NOTES.md names each of these, so I don't count them as bugs.
1. **A page size can slow lookups, or cost all the shortcuts.** This is NOTES.md's open question.
   The README's story, with the samples [1], [1] and [0, 2] and a budget of 64, takes 7 steps. With
   pages of 65 it gets no shortcuts, and takes 17. A story of 20,000 scenes, with a budget of 4,000
   and pages of 4,096, spent only 1,447 bytes, and its samples took 65% more steps. So moving from
   padding by hand to `page_size` can slow a device, and the report doesn't say that it happened.
   The ticket says that padding never changes a lookup's steps, and SPEC.md that added bytes never
   exceed the budget. Should the budget leave out all padding?
2. **An image that's only partly written can read as sound.** Pad the README's story to 80 bytes
   with pages of 16 and no shortcuts, and leave its last page erased. A walk ends without `Damaged`,
   and its last value is "Go home" and a byte of 255. Should a pack have a checksum?
3. **A NodeId from another tree can put a scene in the wrong place.** Adding under the story's cave,
   in another tree of two nodes, silently adds under that tree's second node. Should it panic?
4. **Bytes that I don't trust can make `walk` take 48 times their size in memory.** `1, 0` repeated
   a million times and then `0` is 2 MB, and the program that walked it peaked at 98 MB. On a small
   device that's a crash, which rule 6 rules out, unless the caller stops at some depth. Should
   `walk` take a limit on depth?
