# Reviews

## 2027-01-09, at a54a029

### What I tried
- 187,000 calls of both ways of packing, on random trees of up to 150 nodes, with values near each
  wider number, samples that lead nowhere, and several page sizes. Each pack matched a separate
  model's bytes, added bytes and steps. None had a useless shortcut, or left out one that would fit
  and help. No call panicked.
- Fifteen shapes of a million nodes, and 1,900 trees that repeat one small part, so that offers tie.
  I varied the budget and the ceiling, and compared answers and times. The slowest call took 4 s.
- Ceilings taken from a pack that was known to meet them. That found the bug below.
- Walks of two million damaged or cut-off copies of a padded story, and of a million levels, from a
  program that imports the package. None panicked or hung.

### Bug: on a long story, a ceiling is refused at nearly four times the budget that it needs
The story has 900,001 scenes. Each of 200,000 turns has a short side path, a way on and an ending.

```stet
var tree = Tree("scene"), here = tree.root()
for turn in 0..200_000 {
  var side = tree.add(here, "scene")
  next = tree.add(here, "scene")
  tree.add(here, "scene")
  for _ in 0..turn % 4 { side = tree.add(side, "scene") }
  here = next
}

// With these samples it succeeds: 66,666 bytes added, and a worst of 558,364 steps.
var samples = List.filled_by(8, k => List.filled(25_000 * k, 1) + [2])
samples.push(List.filled(200_000, 1))
known = skiptree.pack_with_ceiling(tree, samples, budget: 66_666, ceiling: 560_000)

// With none, it fails with :over_budget(301_889).
capped = skiptree.pack_with_ceiling(tree, [], budget: 250_000, ceiling: 560_000)
```

- **The right answer** is a pack that adds about 66,666 bytes or fewer, since the first call shows
  that those meet the ceiling. The ceiling's ticket (in cefe9b2) says that the named budget "should
  be close" to the least. README.md gives 5% for its tested trees, and allows twice the need only
  for a very deep tree "that needs only a few dozen bytes".
- **The program** refuses, and names 301,889, which is 4.5 times as much. Given that budget or more,
  it spends all 301,889 bytes, so 235 KB of flash is wasted without warning.
- It grows with the tree. With 100,000 turns and a ceiling of 280,000, it names 60,671 where 33,333
  will do. At 20,000 turns I found no such case.

### For the owner to decide
README.md or NOTES.md names each of these, so I don't count them as bugs.
1. **A page size can slow lookups, or cost all the shortcuts.** This is NOTES.md's open question.
   The README's story, with the samples [1], [1] and [0, 2] and a budget of 64, takes 7 steps. With
   pages of 65 it gets no shortcuts, and takes 17. A story of 20,000 scenes, with a budget of 4,000
   and pages of 4,096, spent only 1,447 bytes, and its samples took 65% more steps. So moving from
   padding by hand to `page_size` can slow a device, and the report doesn't say that it happened.
   The ticket says that padding never changes a lookup's steps, and SPEC.md that added bytes never
   exceed the budget. Should the budget leave out all padding?
2. **An image that's only partly written can read as sound.** Pad the README's story to 80 bytes
   with pages of 16 and no shortcuts, and leave its last page erased. A walk ends without `Damaged`,
   and its last value is "Go home" and a byte of 255. Should a pack have a checksum?
3. **A NodeId from another tree can put a scene in the wrong place.** Adding under the story's cave,
   in another tree of two nodes, silently adds under that tree's second node. Should it panic?
4. **Bytes that I don't trust can make `walk` take 48 times their size in memory.** `1, 0` repeated
   a million times and then `0` is 2 MB, and the program that walked it peaked at 98 MB. On a small
   device that's a crash, which rule 6 rules out, unless the caller stops at some depth. Should
   `walk` take a limit on depth?

## 2027-01-09, at 0e076bb

The code is as it was in the review above, so its bug and its questions still stand.

### What I tried
- Trees that mix several kinds of part, with samples that favor one kind, and budgets just above
  what the ceiling needs. Over a thousand small ones were quick. Large ones found bug 1.
- The named budget at 340,000 ceilings, on 840 random trees of 1,000 to 20,000 nodes, against a copy
  of the search that keeps every choice. It was at worst 22% over, which was 2 bytes. A tree that I
  built for the purpose found bug 2.
- Rising budgets on 44,000 random trees, and `pack` at just the budget that it spends with no limit.
- Values on both sides of each wider number, from 1 MiB to 4 GiB, under a ceiling and with padding.
  Sixteen packs of one tree at once, samples that are reversed or doubled, a pack stored inside
  another, and the largest and smallest Int as an index or a ceiling. All were right.
- README.md's three examples, in a new program that adds the package. They print what their comments
  say, and that program proves and releases in under a second.

### Bug 1: one more byte of budget makes packing under a ceiling take 100 s, and not 0.4 s
The story has 984,703 scenes on four levels: 700 popular menus, and a book of short chapters.

```stet
var tree = Tree("scene"), samples: List<List<Int>> = [[1, 72_000]]
hub = tree.add(tree.root(), "scene")
for number in 0..700 {
  menu = tree.add(hub, "scene")
  for _ in 0..120 { tree.add(menu, "scene") }
  for _ in 0..50 { samples.push([0, number, 119]) }
}

book = tree.add(tree.root(), "scene")
for number in 0..360_000 {
  chapter = tree.add(book, "scene")
  for _ in 0..number % 4 { tree.add(chapter, "scene") }
}

capped = skiptree.pack_with_ceiling(tree, samples, budget: 111_391, ceiling: 603_000)
```

- **The right answer** is a pack within a few seconds. The ceiling's ticket (in cefe9b2) says "A
  million nodes take a few seconds at most", and README.md says 0.1 to 3 s.
- **The program** takes 101 s, as a release on four cores. Budgets of 111,397 and 112,001 take about
  105 s. Budgets of 111,390 (the one that a refusal names), 111,400, 112,000 and 1,000,000 each take
  0.4 s. The slow calls do keep to the budget and the ceiling.
- It isn't only this story. I drew 139 calls like it, with other menus, ceilings and budgets, and
  ran three at a time. 18 took over 10 s, and I stopped four of those at 100 s.

### Bug 2: on a small, shallow story, a ceiling is given 64 times the bytes that it needs
The story has 13,651 scenes on four levels.

```stet
var tree = Tree("scene")
prologue = tree.add(tree.root(), "scene")
for _ in 0..1000 { tree.add(prologue, "scene") }
for _ in 0..5000 { tree.add(tree.root(), "scene") }
hub = tree.add(tree.root(), "scene")
for number in 0..47 {
  chapter = tree.add(hub, "scene")
  for _ in 0..(if number == 0 { 1 } else { 100 }) { tree.add(chapter, "scene") }
}

for _ in 0..3000 { tree.add(hub, "scene") }

// With this sample it succeeds: 95 bytes added, and a worst of 8,050 steps.
known = skiptree.pack_with_ceiling(tree, [[5001, 3046]], budget: 95, ceiling: 8050)

// With none, it fails with :over_budget(6092).
capped = skiptree.pack_with_ceiling(tree, [], budget: 6000, ceiling: 8050)
```

- **The right answer** is a pack that adds about 95 bytes, since the first call shows that those
  meet the ceiling. The ticket says that the named budget "should be close" to the least.
- **The program** refuses, and names 6,092. Given that budget or a million, it spends all 6,092.
- It breaks the same rule as the last review's bug, but README.md warns only of very deep trees, so
  check a fix for that one against this too. It's a narrow case: a ceiling of 8,051 is given 94
  bytes, and with 48 chapters the program finds the cheap answer.

### For the owner to decide
README.md names both of these, so I don't count them as bugs.
1. **One rare lookup can make the samples 90 times slower, with half of the budget unspent.** Give a
   root three children, with 1,000, 1,000 and 3 leaves, and every node the value "scene". With the
   samples [0, 999] and [1, 999] and a budget of 4,000, `pack` gives bytes in which those and [2, 2]
   take 11 steps in all. Add [2, 2] to the samples, and the three take 1,008 steps, with only 2,004
   bytes spent. README.md says that it "may save only half", which sounds milder than that. Should
   `pack` give up a small shortcut to make room for a large table?
2. **A larger budget can give slower lookups.** The root has 5 children, [3] has 7, [3, 6] has 9 and
   [3, 6, 3] has 7, and every value is "scene". The samples [3, 6, 0], [3, 1] and [3, 6, 7] take 27
   steps with a budget of 7, and 31 with 8. On a random tree of a few hundred nodes, the samples
   took 188 steps with 70 bytes and 281 with 80. Should a larger budget never give more steps?
