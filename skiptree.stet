// Packs a tree into bytes, and spends a small budget on skip offsets wherever sample lookups waste
// the most scanning.

pub module

import ./cursor
import ./format

pub type Cursor = cursor.Cursor
pub type Damaged = format.Damaged

// Returns a cursor at the root of a packed tree. It borrows the bytes, and reads only the root's
// header, so damage elsewhere is found when a cursor reaches it.
pub fn open(bytes: [u8]) -> Cursor fails Damaged { cursor.open(bytes) }
