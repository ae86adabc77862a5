// Keeps the bytes that are left in each of a series of statements, and finds the first one that has
// enough. A search and a change take logarithmic time, so a load that needs a statement for every
// record isn't quadratic.

// A binary tree in a list. The root is node 1, and the children of node n are 2n and 2n + 1. The
// second half of the list has the amounts, and every other node is the larger of its children.
pub type FreeSpace { nodes: List<Size> = [0, 0] } where nodes.size >= 2 and nodes.size % 2 == 0
  claim is_power_of_two(@nodes.size)
  claim every node in 1..@nodes.size / 2 { is_larger_child(@nodes, node) }

pub fn FreeSpace.new() -> FreeSpace {
  claim every position: Size { result.left_at(position) == 0 }

  FreeSpace {}
}

// A position that has never been set has no space.
pub fn FreeSpace.set(edit self, position: Size, bytes: Size) {
  claim every other: Size {
    @left_at(other) == if other == position { bytes } else { (old self).left_at(other) }
  }

  while position >= @capacity() {
    decreases position + 1 - @capacity()

    @double()
  }

  var node = @capacity() + position
  @nodes[node] = bytes
  while node > 1 {
    invariant every n in 1..@capacity() { n == node / 2 or is_larger_child(@nodes, n) }

    node /= 2
    refresh(edit @nodes, node)
  }
}

// Returns the first position, from `start` on, that has at least `bytes` left.
pub fn FreeSpace.find(self, start: Size, bytes: Int) -> Size? {
  require bytes > 0
  claim if result is some(position) { position >= start and @left_at(position) >= bytes }
  claim every other: Size {
    if other >= start and @left_at(other) >= bytes {
      result is some(position) and position <= other
    }
  }

  if start >= @capacity() { return none }

  // Move right, over larger and larger subtrees, until one has enough.
  var node = @capacity() + start, level_end = @nodes.size

  // The node's subtree has `width` amounts, from `node * width` on.
  spec var width = 1
  while @nodes[node] < bytes {
    invariant is_power_of_two(width) and is_power_of_two(level_end)
    invariant level_end >= 2 and width >= 1 and level_end * width == @nodes.size
    invariant @capacity() + start <= node * width and node * width + width <= @nodes.size

    // None of the amounts that were passed over is enough.
    invariant every leaf in @capacity() + start..node * width { @nodes[leaf] < bytes }
    decreases level_end - node

    proof covers_its_subtree(@nodes, node, width)
    node += 1
    if node >= level_end { return none }
    if node % 2 == 0 {
      node /= 2
      level_end /= 2
      spec width *= 2
    }
  }

  while node < @capacity() {
    // This subtree has enough, so one of its children does.
    invariant 1 <= node < @nodes.size and @nodes[node] >= bytes
    invariant is_power_of_two(width) and width >= 1
    invariant @capacity() + start <= node * width and node * width + width <= @nodes.size
    invariant every leaf in @capacity() + start..node * width { @nodes[leaf] < bytes }
    decreases @nodes.size - node

    spec width /= 2
    proof covers_its_subtree(@nodes, 2 * node, width)
    node = if @nodes[2 * node] >= bytes { 2 * node } else { 2 * node + 1 }
  }

  node - @capacity()
}

fn FreeSpace.capacity(self) -> Size { @nodes.size / 2 }

fn refresh(edit nodes: [Size], node: Int) {
  require 1 <= node < nodes.size / 2

  nodes[node] = max(nodes[2 * node], nodes[2 * node + 1])
}

fn FreeSpace.double(edit self) {
  claim @nodes.size == 2 * old @nodes.size
  claim every position: Size { @left_at(position) == (old self).left_at(position) }

  var nodes = List.filled(@nodes.size, Size(0))
  nodes.extend(@nodes[@capacity()..])
  nodes.grow_to(2 * @nodes.size, 0)
  for node in reverse 1..@nodes.size { refresh(edit nodes, node) }

  @nodes = nodes
}

// The claims above are written in these terms.

pub spec fn FreeSpace.left_at(self, position: Size) -> Size {
  @nodes.get(@nodes.size / 2 + position) else 0
}

spec fn is_larger_child(nodes: [Size], node: Int) -> Bool {
  1 <= node < nodes.size / 2 and nodes[node] == max(nodes[2 * node], nodes[2 * node + 1])
}

spec fn is_power_of_two(n: Int) -> Bool {
  n == 1 or (n > 1 and n % 2 == 0 and is_power_of_two(n / 2))
}

proof fn covers_its_subtree(nodes: [Size], node: Int, width: Int) {
  require every n in 1..nodes.size / 2 { is_larger_child(nodes, n) }
  require node >= 1, is_power_of_two(width), node * width + width <= nodes.size
  claim every leaf in node * width..node * width + width { nodes[leaf] <= nodes[node] }
  decreases width

  if width > 1 {
    covers_its_subtree(nodes, 2 * node, width / 2)
    covers_its_subtree(nodes, 2 * node + 1, width / 2)
  }
}
