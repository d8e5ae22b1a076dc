// What any bytes read as, a header at a time. Cursors are proved to give these answers, and to fail
// just where one is none.
import ./format { Header, read_header, read_table }

// A node that has been reached, the bytes up to its end, and the headers read on the way.
pub spec data Spot { bytes: List<u8>, node: Header, steps: Int }

// Where a scan has got to, and the headers read so far.
pub spec data Scan { at: Int, steps: Int }

// Where some children start and end.
pub spec data Span { start: Int, end: Int }

// No program can hold more bytes than this.
pub const most_bytes = 1 << 48

pub spec fn header_at(bytes: [u8], at: Int) -> Header? {
  opaque

  claim if result is some(node) {
    0 <= at < node.value_start and node.fits(bytes.size) and bytes.size <= most_bytes
  }

  claim if result is some(node) and node.node_end is some(end) {
    node.header_end <= end <= bytes.size
  }

  if not 0 <= at <= bytes.size <= most_bytes { return none }
  read_header(bytes, at) catch _ { return none }
}

// Where a node's table says that a child starts.
pub spec fn listed_start(bytes: [u8], node: Header, index: Int) -> Int? {
  opaque

  claim if result is some(start) { node.header_end <= start <= bytes.size }

  if not 0 <= index < node.child_count or not node.header_end <= bytes.size <= most_bytes {
    return none
  }

  if index == 0 { return node.header_end }
  read_table(bytes, node, index) catch _ { return none }
}

// Passes over `count` nodes and their descendants.
pub spec fn pass(bytes: [u8], scan: Scan, count: Int) -> Scan? {
  decreases bytes.size - scan.at
  claim if count > 0 and result is some(after) {
    0 <= scan.at and scan.at + count <= after.at <= bytes.size
  }

  if count <= 0 { return scan }
  node = try header_at(bytes, scan.at)
  steps = scan.steps + 1
  if node.node_end is some(end) {
    pass(bytes, Scan { at: end, steps }, count - 1)
  } else if node.table_width > 0 and node.child_count > 1 {
    pass(bytes, Scan { at: try listed_start(bytes, node, node.child_count - 1), steps }, count)
  } else {
    pass(bytes, Scan { at: node.header_end, steps }, count - 1 + node.child_count)
  }
}

pub proof fn pass_in_two(bytes: [u8], scan: Scan, first: Int, second: Int) {
  require first >= 0, second >= 0
  decreases bytes.size - scan.at

  claim pass(bytes, scan, first + second)
    == if pass(bytes, scan, first) is some(middle) { pass(bytes, middle, second) } else { none }
}

// The node that a scan has got to.
pub spec fn spot_at(bytes: [u8], scan: Scan) -> Spot? {
  node = try header_at(bytes, scan.at)
  Spot { bytes: bytes[..node.node_end else bytes.size], node, steps: scan.steps + 1 }
}

pub spec fn root_of(bytes: [u8]) -> Spot? { spot_at(bytes, Scan { at: 0, steps: 0 }) }

pub spec fn Spot.value(self) -> [u8]? {
  if not @node.fits(@bytes.size) { return none }
  @bytes[@node.value_start..@node.value_end]
}

pub spec fn Spot.has_child(self, index: Int) -> Bool { 0 <= index < @node.child_count }

// The bytes that the table gives a child.
pub spec fn Spot.listed_span(self, index: Int) -> Span? {
  last = @node.child_count - 1
  last_start = try listed_start(@bytes, @node, last)
  if index == last { return Span { start: last_start, end: @bytes.size } }
  @narrowed(index, 0, last, Span { start: @node.header_end, end: last_start })
}

// The same, given the bytes of the children in `low..high`.
pub spec fn Spot.narrowed(self, index: Int, low: Int, high: Int, span: Span) -> Span? {
  decreases high - low
  claim if result is some(part) { span.start <= part.start and part.end <= span.end }
  claim if result is some(part) and span.start <= span.end { part.start <= part.end }

  if high - low <= 1 { return span }
  middle = (low + high) / 2
  cut = try listed_start(@bytes, @node, middle)
  if not span.start <= cut <= span.end { return none }
  if index < middle {
    @narrowed(index, low, middle, Span { ..span, end: cut })
  } else {
    @narrowed(index, middle, high, Span { ..span, start: cut })
  }
}

pub spec fn Spot.child(self, index: Int) -> Spot? {
  if @node.table_width == 0 {
    return spot_at(@bytes, try pass(@bytes, Scan { at: @node.header_end, steps: @steps }, index))
  }

  span = try @listed_span(index)
  spot_at(@bytes[..span.end], Scan { at: span.start, steps: @steps })
}

pub spec type Outcome = found(Spot) | missing | damaged

pub spec fn Spot.find(self, path: [Int]) -> Outcome {
  decreases path.size

  if path.size == 0 { return :found(self) }
  if not @has_child(path[0]) { return :missing }
  next = @child(path[0]) else return :damaged
  next.find(path[1..])
}

// A node that a walk meets, and its path from where the walk started.
pub spec data Stop { path: List<Int>, value: List<u8>, child_count: Int }

pub spec fn Spot.stop(self, path: [Int]) -> Stop {
  Stop { path, value: @value() else [], child_count: @node.child_count }
}

// What a recursion by `each_child` meets, with none for a damaged child. It gets no further than
// the first of those.
pub spec fn Spot.walk(self) -> List<Stop?> { [some(@stop([]))] + @walk_below([], 0) }

// The same below the node at this path, starting with the child at `first`.
pub spec fn Spot.walk_below(self, path: [Int], first: Int) -> List<Stop?> {
  decreases (@bytes.size - @node.header_end, @node.child_count - first)

  if not @has_child(first) { return [] }
  child = @child(first) else return [none]
  [some(child.stop(path + [first]))]
    + child.walk_below(path + [first], 0)
    + @walk_below(path, first + 1)
}
