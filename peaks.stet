// A row of heights that can be raised a prefix at a time, and that always knows its highest.
//
// It's a segment tree in a list. Node 1 is the root, node i has the children 2i and 2i + 1, and the
// second half of the list holds the leaves. A raise is only recorded at the last leaf that it
// covers, so it changes one path to the root.

part proofs/peaks

pub data Peak { index: Size, height: Int }

// Sums up a run of leaves. `peak` leaves out the raises that were recorded beyond that run.
data Node { raised: Int, peak: Peak }

// The limit on a starting height, and on the total of all raises. It's the length of all time.
pub type Amount = Int where 0 <= it <= 1 << 60

pub type Peaks { nodes: List<Node>, pub readonly size: Size, pub readonly total_raised: Amount }
  claim every node in @nodes { is_within(node, @total_raised) }
  claim is_power_of_two(@nodes.size / 2) and @nodes.size % 2 == 0 and 1 <= @size <= @nodes.size / 2
  claim every at in 1..@nodes.size / 2 { is_joined(@nodes[at], @nodes[2 * at], @nodes[2 * at + 1]) }
  claim every at in @nodes.size / 2..@nodes.size {
    is_leaf(@nodes[at], at - @nodes.size / 2, @size)
  }

// Fills out the leaves to a power of two. It's lower than any real height, and is never raised.
const padding = -1

// A height is that of its leaf, plus the raises that were recorded at later leaves.
pub spec fn Peaks.height(self, index: Int) -> Int {
  height_within(@nodes, @nodes.size / 2 + index, @nodes.size)
}

pub fn Peaks.new(heights: [Amount]) -> Peaks {
  require heights.size > 0
  claim result.size == heights.size and result.total_raised == 0
  claim every index, height in heights { result.height(index) == height }

  var width = 1
  while width < heights.size {
    invariant is_power_of_two(width)

    width *= 2
  }

  var nodes = List.filled(2 * width, Node { raised: 0, peak: Peak { index: 0, height: padding } })
  for index in 0..width {
    nodes[width + index].peak = Peak { index, height: heights.get(index) else padding }
  }

  for at in reverse 1..width {
    invariant every node in nodes { is_within(node, 0) }
    invariant every done in at..width {
      done < 1 or is_joined(nodes[done], nodes[2 * done], nodes[2 * done + 1])
    }

    nodes[at] = joined(nodes[2 * at], nodes[2 * at + 1])
  }

  Peaks { nodes, size: heights.size, total_raised: 0 }
}

// Raises each height from the first to the one at `last`.
pub fn Peaks.raise_through(edit self, last: Int, amount: Amount) {
  require 0 <= last < @size, @total_raised + amount <= 1 << 60
  claim @size == old @size and @total_raised == old @total_raised + amount
  claim every index in 0..@size {
    @height(index) == (old self).height(index) + if index <= last { amount } else { 0 }
  }

  @total_raised += amount
  width = @nodes.size / 2
  var at = width + last
  @nodes[at].raised += amount
  @nodes[at].peak.height += amount
  spec leaves = @nodes
  while at > 1 {
    invariant every node in @nodes { is_within(node, @total_raised) }
    invariant @nodes[at].raised == (old @nodes)[at].raised + amount
    invariant @nodes[at].peak.height <= (old @nodes)[at].peak.height + amount
    invariant every other in 1..min(2 * at, 2 * width) {
      other == at or @nodes[other] == (old @nodes)[other]
    }

    invariant every leaf in width..2 * width { @nodes[leaf] == leaves[leaf] }
    invariant every other in 1..width {
      other == at / 2 or is_joined(@nodes[other], @nodes[2 * other], @nodes[2 * other + 1])
    }

    at /= 2
    @nodes[at] = joined(@nodes[2 * at], @nodes[2 * at + 1])
  }

  prove every from in width..=2 * width {
    raised_in(@nodes, from, 2 * width)
      == raised_in(old @nodes, from, 2 * width) + if from <= width + last { amount } else { 0 }
  } by {
    one_raised(old @nodes, @nodes, from, width + last, amount)
  }
}

// If several are equally high, this returns the last of them.
pub fn Peaks.highest(self) -> Peak {
  claim result.index < @size and result.height == @height(result.index)
  claim every index in 0..@size { @height(index) <= result.height }
  claim result.height <= 1 << 61

  proof root_is_highest(self)
  @nodes[1].peak
}

// Returns the highest of the heights from the first to the one at `last`.
pub fn Peaks.highest_through(self, last: Int) -> Peak {
  require 0 <= last < @size
  claim result.index <= last and result.height == @height(result.index)
  claim every index in 0..=last { @height(index) <= result.height }
  claim result.height <= 1 << 61

  width = @nodes.size / 2
  var at = width + last
  var best = @nodes[at].peak
  spec var below = Leaves { from: at, span: 1, level: width }
  while at > 1 {
    invariant are_below(below, at, width)
    invariant 0 <= best.height <= @nodes[at].peak.height
    invariant is_highest(@nodes, best, below.from, width + last, below.from + below.span)

    proof parent_leaves(below, at, width)
    proof climb(self, best, last, at, below)
    spec below = parent_of(below, at)
    if at % 2 == 0 {
      best.height += @nodes[at + 1].raised
    } else {
      best = joined(@nodes[at - 1], Node { ..@nodes[at], peak: best }).peak
    }

    at /= 2
  }

  best
}

fn joined(left: Node, right: Node) -> Node {
  proved require is_within(left, 1 << 60), is_within(right, 1 << 60)
  claim is_joined(result, left, right)

  lifted = Peak { index: left.peak.index, height: left.peak.height + right.raised }
  Node {
    raised: left.raised + right.raised,
    peak: if lifted.height > right.peak.height { lifted } else { right.peak },
  }
}
