// Keeps the bytes that are left in each of a series of statements, and finds the first one that has
// enough. A search and a change take logarithmic time, so a load that needs a statement for every
// record isn't quadratic.

// A binary tree in a list. The root is node 1, and the children of node n are 2n and 2n + 1. The
// second half of the list has the amounts, and every other node is the larger of its children.
pub type FreeSpace { nodes: List<Size> = [0, 0] }

pub fn FreeSpace.new() -> FreeSpace { FreeSpace {} }

// A position that has never been set has no space.
pub fn FreeSpace.set(edit self, position: Size, bytes: Size) {
  while position >= @capacity() { @double() }

  var node = @capacity() + position
  @nodes[node] = bytes
  while node > 1 {
    node /= 2
    @refresh(node)
  }
}

// Returns the first position, from `start` on, that has at least `bytes` left.
pub fn FreeSpace.find(self, start: Size, bytes: Int) -> Size? {
  require bytes > 0

  if start >= @capacity() { return none }

  // Move right, over larger and larger subtrees, until one has enough.
  var node = @capacity() + start, level_end = @nodes.size
  while @nodes[node] < bytes {
    node += 1
    if node == level_end { return none }
    if node % 2 == 0 {
      node /= 2
      level_end /= 2
    }
  }

  while node < @capacity() {
    node = if @nodes[2 * node] >= bytes { 2 * node } else { 2 * node + 1 }
  }

  node - @capacity()
}

fn FreeSpace.capacity(self) -> Size { @nodes.size / 2 }

fn FreeSpace.refresh(edit self, node: Int) {
  @nodes[node] = max(@nodes[2 * node], @nodes[2 * node + 1])
}

fn FreeSpace.double(edit self) {
  var nodes = List.filled(@nodes.size, Size(0))
  nodes.extend(@nodes[@capacity()..])
  nodes.grow_to(2 * @nodes.size, 0)
  @nodes = nodes
  for node in reverse 1..@capacity() { @refresh(node) }
}
