// Lists with room after their items, which a hot loop may read or overwrite a vector at a time.

// The items are the first `size` of `room`.
pub data Buffer { room: List<u8> = [], size: Size = 0 }

pub fn Buffer.items(self) -> [u8] { @room[..@size] }

pub inline fn Buffer.make_room(edit self, more: Size) {
  claim @size == old @size and @size + more <= @room.size and (old @room).is_prefix_of(@room)

  if @room.size < @size + more { @grow(@size + more) }
}

fn Buffer.grow(edit self, least: Size) {
  size = least + least / 4
  @room.reserve_exact(size - @room.size)
  @room.grow_to(size, 0)
}

pub inline fn Buffer.add(edit self, bytes: [u8]) {
  @make_room(bytes.size)
  @room[@size..@size + bytes.size].copy_from(bytes)
  @size += bytes.size
}

// How many edges a step of vector code takes. There's always room for that many after the last.
pub const step_edges = 64

// The edges of a row (see runs.stet), held in the same way.
pub data Edges { room: List<u32> = [], size: Size = 0 }

// The items, for a claim, which can't take it for granted that they fit their room.
pub spec fn Edges.list(self) -> [u32] { @room[..min(@size, @room.size)] }

pub spec fn Edges.fit(self) -> Bool { @size <= @room.size }

// A line is covered if an odd number of edges are at or before it.
pub spec fn covers(edges: [u32], line: Int) -> Bool { edges.count(edge => edge <= line) % 2 == 1 }

pub spec fn rises(edges: [u32]) -> Bool {
  every j in 0..edges.size {
    every i in 0..j { edges[i] < edges[j] }
  }
}

// Whether the edges are those of whole runs, of which none is empty or meets the next.
pub spec fn Edges.is_row(self) -> Bool { @fit() and @size % 2 == 0 and rises(@list()) }

// No line from `end` on is covered.
pub spec fn Edges.ends_by(self, end: Int) -> Bool {
  every line: Int {
    if covers(@list(), line) { line < end }
  }
}

pub proof fn edges_end_by(edges: Edges, end: Int) {
  require edges.is_row(), edges.ends_by(end)
  claim every edge in edges.list() { edge <= end }

  if edges.size > 0 {
    covers_between(edges.list(), edges.size - 1, edges.list()[edges.size - 1] - 1)
  }
}

// What `covers` comes to, for edges that rise.
pub proof fn covers_between(edges: [u32], passed: Int, line: Int) {
  require rises(edges), 0 <= passed <= edges.size
  require passed == 0 or edges[passed - 1] <= line, passed == edges.size or line < edges[passed]
  claim covers(edges, line) == (passed % 2 == 1)
}

pub fn Edges.of(items: [u32]) -> Edges {
  var edges = Edges {}
  for item in items { edges.push(item) }
  edges
}

pub fn Edges.items(self) -> [u32] { @room[..@size] }

pub inline fn Edges.make_room(edit self, more: Size) {
  claim @size == old @size and @size + more + step_edges <= @room.size
  claim (old @room).is_prefix_of(@room)

  if @room.size < @size + more + step_edges { @room.grow_to(2 * @size + more + 2 * step_edges, 0) }
}

pub inline fn Edges.push(edit self, edge: u32) {
  claim @size == old @size + 1 and @fit()
  claim if (old self).fit() { @list() == (old self).list() + [edge] }

  @make_room(1)
  @room[@size] = edge
  @size += 1
}
