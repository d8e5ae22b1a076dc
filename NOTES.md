# Notes

## Rules that must always hold
1. I read back what I stored, whatever the shortcuts and the padding. A path gives its node's value,
   or nothing if it isn't in my tree, and a walk from the root gives every node, once and in order.
   Even in damaged bytes, a walk never shows a value that a lookup of that node's path wouldn't
   give.
2. The shortcuts never make my bytes longer by more than my budget, counting any growth in the
   lengths and tables around them. That holds both before and after padding.
3. Every shortcut that I pay for helps, and the rest of my budget is left unspent. Without any one
   of them, my sample lookups would take more steps or, if I gave a ceiling, some path would pass
   it.
4. No lookup takes more steps because of a shortcut, even if it wasn't among my samples, and the
   padding never changes a lookup's steps.
5. The bytes, the steps and the worst steps that I'm told about are the ones that I get.
6. No bytes, sound or damaged, can crash or hang my device in a lookup or in the package's walk of
   the whole tree. A walk of my own meets no more nodes than there are bytes.
7. If I give a ceiling and get a pack, no lookup in it takes more steps than my ceiling.
8. If I ask again with the number that a refusal named, I'm not refused for that reason again.
9. With a page size, my bytes always fill a whole number of pages, and less than a page of them is
   padding.
10. A ceiling adds a few seconds at most to packing a million nodes, whatever my budget.
11. On long stories, books and hubs like those that the scripts in test/ pack, a ceiling is never
    refused, or paid for, at more than a fifth over bytes that are known to be enough. Where under
    ten bytes are enough, it may miss that by a byte or two. It isn't a promise about every tree.

## Other rules
- A pack has one root. To store several stories, make them the children of an empty root.
- A sample that leads to no node counts for the steps that it takes before it finds that out.
- If two shortcuts save the same steps for each byte, the one nearer the root is tried first.
- A budget that's below the one that a refusal named can still succeed, if the samples' own
  shortcuts happen to meet the ceiling.
- A negative budget is the caller's bug, and panics, even if the ceiling would be refused. So does a
  page size that's out of range. A NodeId from another tree may panic, or name some other node.
- A node that reaches past its length, or past where its parent's table puts the next or the last
  child, is `Damaged`. So is a child if a binary search of its parent's table meets entries that are
  out of order, and so one bad entry can cost many children.
- If a length covers more bytes than its node's children need, the rest are ignored. So are any
  bytes after the root's last descendant.
