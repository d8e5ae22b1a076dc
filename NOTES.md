# Notes

## Rules that must always hold
1. Every path gives the same value with or without shortcuts, and it's the value that I stored. A
   path that isn't in my tree gives nothing.
2. The shortcuts never make my bytes longer by more than my budget, counting any growth in the
   lengths and tables around them. That holds both before and after padding.
3. Every shortcut that I pay for helps. Without any one of them, my sample lookups would take more
   steps or, if I gave a ceiling, some path would pass it.
4. No lookup takes more steps because of a shortcut, even if it wasn't among my samples.
5. The bytes and steps that I'm told about are the ones that I get.
6. No bytes, sound or damaged, can crash or hang my device in a lookup or in the package's walk of
   the whole tree. A walk of my own meets no more nodes than there are bytes.
7. Walking a packed tree from its root gives every node that I stored, once and in order, with or
   without shortcuts.
8. The walk never shows me a value that a lookup of that node's path wouldn't give.
9. If I give a ceiling and get a pack, no lookup in it takes more steps than my ceiling, and the
   worst steps that I'm told are the true worst.
10. If I ask again with the number that a refusal named, I'm not refused for that reason again.
11. With a page size, my bytes always fill a whole number of pages, and less than a page of them is
    padding.
12. The padding never changes what a lookup or a walk gives, or the steps that a lookup takes.
13. A ceiling adds a few seconds at most to packing a million nodes, whatever my budget.
14. On long stories, books and hubs like those in bench/, a ceiling is never refused, or paid for,
    at much more than the bytes that it needs. That means at most a fifth more than bytes that are
    known to be enough. It isn't a promise about every tree.

## Other rules
- A step is one header read, whether its node is on the path or in the way. A jump by a length or by
  a table adds no step of its own.
- A pack has one root. To store several stories, make them the children of an empty root.
- A sample that leads to no node counts for the steps that it takes before it finds that out.
- The choice of shortcuts is greedy, and needn't be the best. A larger budget may give more steps.
  README.md gives its limits.
- The same tree, samples, budget, ceiling and page size always give the same bytes, or the same
  refusal.
- If two shortcuts save the same steps for each byte, the one nearer the root is tried first.
- Budget that no ceiling needs, and that can't save a sample lookup a step, is left unspent.
- A ceiling comes first, even if the samples are slower for it.
- A ceiling that's too low is refused as such, whatever the budget.
- A budget that's below the one that a refusal named can still succeed, if the samples' own
  shortcuts happen to meet the ceiling.
- If `pack` meets my ceiling with my page size, I get its bytes, even where I'd get other shortcuts
  with no page size.
- A page that only the shortcuts need counts against my budget in full. So a page size can give
  fewer shortcuts and slower lookups than I'd get with none, or a refusal, or a larger named budget.
- `added_bytes` leaves out the padding. My bytes are as long as the tree with no shortcuts,
  `added_bytes` and `padding` together.
- A negative budget is the caller's bug, and panics. So is a page size that isn't from 1 to
  1,048,576, even if the ceiling would be refused. So is a NodeId from another tree, which may
  panic, or name some other node.
- There's no checksum, and a walk has no limit on depth but my own.
- A node that reaches past its length, or past where its parent's table puts the next or the last
  child, is `Damaged`. So is a child if a binary search of its parent's table meets entries that are
  out of order, and so one bad entry can cost many children.
- If a length covers more bytes than its node's children need, the rest are ignored.
- Bytes after the root's last descendant are ignored.
