# skiptree
Packs a tree into bytes, and spends a small budget on skip offsets wherever sample lookups waste the
most scanning.
