// Lists with room after their items, which a hot loop may read or overwrite a vector at a time.

// The items are the first `size` of `room`.
pub data Buffer { room: List<u8> = [], size: Size = 0 }

pub fn Buffer.items(self) -> [u8] { @room[..@size] }

pub inline fn Buffer.make_room(edit self, more: Size) {
  if @room.size < @size + more { @grow(@size + more) }
}

fn Buffer.grow(edit self, least: Size) {
  size = least + least / 4
  @room.reserve_exact(size - @room.size)
  @room.grow_to(size, 0)
}

pub inline fn Buffer.add(edit self, bytes: [u8]) {
  @make_room(bytes.size)
  @room[@size..@size + bytes.size].copy_from(bytes)
  @size += bytes.size
}

// How many edges a step of vector code takes. There's always room for that many after the last.
pub const step_edges = 64

// The edges of a row (see runs.stet), held in the same way.
pub data Edges { room: List<u32> = [], size: Size = 0 }

pub fn Edges.of(items: [u32]) -> Edges {
  var edges = Edges {}
  for item in items { edges.push(item) }
  edges
}

pub fn Edges.items(self) -> [u32] { @room[..@size] }

pub inline fn Edges.make_room(edit self, more: Size) {
  if @room.size < @size + more + step_edges { @room.grow_to(2 * @size + more + 2 * step_edges, 0) }
}

pub inline fn Edges.push(edit self, edge: u32) {
  @make_room(1)
  @room[@size] = edge
  @size += 1
}
