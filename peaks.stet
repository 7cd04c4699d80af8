// A row of heights that can be raised a prefix at a time, and that always knows its highest.
//
// It's a segment tree in a list. Node 1 is the root, node i has the children 2i and 2i + 1, and the
// second half of the list holds the leaves. A raise is only recorded at the last leaf that it
// covers, so it changes one path to the root.

pub data Peak { index: Size, height: Int }

// Sums up a run of leaves. `peak` leaves out the raises that were recorded beyond that run.
data Node { raised: Int, peak: Peak }

pub type Peaks { nodes: List<Node>, pub readonly size: Size }

// Fills out the leaves to a power of two. It's lower than any real height, and is never raised.
const padding = -1

pub fn Peaks.new(heights: [Int]) -> Peaks {
  require heights.size > 0, heights.all(height => height >= 0)

  var width = 1
  while width < heights.size { width *= 2 }

  var nodes = List.filled(2 * width, Node { raised: 0, peak: Peak { index: 0, height: padding } })
  for index in 0..width {
    nodes[width + index].peak = Peak { index, height: heights.get(index) else padding }
  }

  for at in reverse 1..width { nodes[at] = joined(nodes[2 * at], nodes[2 * at + 1]) }
  Peaks { nodes, size: heights.size }
}

// Raises each height from the first to the one at `last`.
pub fn Peaks.raise_through(edit self, last: Int, amount: Int) {
  require 0 <= last < @size, amount >= 0

  var at = @nodes.size / 2 + last
  @nodes[at].raised += amount
  @nodes[at].peak.height += amount
  while at > 1 {
    at /= 2
    @nodes[at] = joined(@nodes[2 * at], @nodes[2 * at + 1])
  }
}

// If several are equally high, this returns the last of them.
pub fn Peaks.highest(self) -> Peak { @nodes[1].peak }

fn joined(left: Node, right: Node) -> Node {
  lifted = Peak { index: left.peak.index, height: left.peak.height + right.raised }
  Node {
    raised: left.raised + right.raised,
    peak: if lifted.height > right.peak.height { lifted } else { right.peak },
  }
}
