part of peaks

spec fn is_power_of_two(number: Int) -> Bool {
  number == 1 or (number > 1 and number % 2 == 0 and is_power_of_two(number / 2))
}

// Keeps a node's sums far from overflow.
spec fn is_within(node: Node, total_raised: Int) -> Bool {
  0 <= node.raised <= total_raised and padding <= node.peak.height <= (1 << 60) + total_raised
}

spec fn is_leaf(node: Node, index: Int, size: Int) -> Bool {
  node.peak.index == index
    and if index < size {
      node.raised >= 0 and node.peak.height >= 0
    } else {
      node.raised == 0 and node.peak.height == padding
    }
}

spec fn is_joined(node: Node, left: Node, right: Node) -> Bool {
  lifted = left.peak.height + right.raised
  node.raised == left.raised + right.raised
    and node.peak.height == max(lifted, right.peak.height)
    and node.peak.index
      == if lifted > right.peak.height { left.peak.index } else { right.peak.index }
}

// The raises that are recorded in the nodes from `from` up to `to`.
spec fn raised_in(nodes: [Node], from: Int, to: Int) -> Int {
  decreases to - from

  if 0 <= from < to <= nodes.size { nodes[from].raised + raised_in(nodes, from + 1, to) } else { 0 }
}

spec fn height_within(nodes: [Node], leaf: Int, end: Int) -> Int {
  if 0 <= leaf < nodes.size { nodes[leaf].peak.height + raised_in(nodes, leaf + 1, end) } else { 0 }
}

proof fn none_raised(nodes: [Node], from: Int, to: Int) {
  require 0 <= from <= to <= nodes.size, every at in from..to { nodes[at].raised == 0 }
  decreases to - from
  claim raised_in(nodes, from, to) == 0

  if from < to { none_raised(nodes, from + 1, to) }
}

proof fn none_lowered(nodes: [Node], from: Int, to: Int) {
  require 0 <= from <= to <= nodes.size, every at in from..to { nodes[at].raised >= 0 }
  decreases to - from
  claim raised_in(nodes, from, to) >= 0

  if from < to { none_lowered(nodes, from + 1, to) }
}

proof fn one_raised(before: [Node], after: [Node], from: Int, leaf: Int, amount: Int) {
  require 0 <= from <= after.size, leaf < after.size, after.size == before.size
  require every at in from..after.size {
    after[at].raised == before[at].raised + if at == leaf { amount } else { 0 }
  }

  decreases after.size - from
  claim raised_in(after, from, after.size)
    == raised_in(before, from, after.size) + if from <= leaf { amount } else { 0 }

  if from < after.size { one_raised(before, after, from + 1, leaf, amount) }
}

// Whether a node is right about the leaves from `from` up to `to`.
spec fn sums_up(nodes: [Node], node: Node, from: Int, to: Int) -> Bool {
  top = nodes.size / 2 + node.peak.index
  node.raised == raised_in(nodes, from, to)
    and from <= top < to
    and height_within(nodes, top, to) == node.peak.height
    and every leaf in from..to { height_within(nodes, leaf, to) <= node.peak.height }
}

proof fn joined_sums_up(
  nodes: [Node],
  node: Node,
  left: Node,
  right: Node,
  from: Int,
  middle: Int,
  to: Int,
) {
  require 0 <= from < middle < to <= nodes.size, is_joined(node, left, right)
  require sums_up(nodes, left, from, middle), sums_up(nodes, right, middle, to)
  claim sums_up(nodes, node, from, to)
}

// A node that has `span` leaves below it has those from `at * span` on.
proof fn node_sums_up(peaks: Peaks, at: Int, span: Int, from: Int) {
  require is_power_of_two(span), span >= 1, 1 <= at <= from, from == at * span
  require peaks.nodes.size / 2 <= from, from + span <= peaks.nodes.size
  decreases span
  claim sums_up(peaks.nodes, peaks.nodes[at], from, from + span)

  if span > 1 {
    half = span / 2
    nodes = peaks.nodes
    node_sums_up(peaks, 2 * at, half, from)
    node_sums_up(peaks, 2 * at + 1, half, from + half)
    joined_sums_up(
      nodes,
      nodes[at],
      nodes[2 * at],
      nodes[2 * at + 1],
      from,
      from + half,
      from + span,
    )
  }
}

proof fn root_is_highest(peaks: Peaks) {
  spec peak = peaks.nodes[1].peak
  claim peak.index < peaks.size and peak.height == peaks.height(peak.index)
  claim every index in 0..peaks.size { peaks.height(index) <= peak.height }

  width = peaks.nodes.size / 2
  node_sums_up(peaks, 1, width, width)

  // The first height is at least 0.
  none_lowered(peaks.nodes, width + 1, 2 * width)

  // Padding stays below that, so it can't be the peak.
  if peak.index >= peaks.size { none_raised(peaks.nodes, width + peak.index + 1, 2 * width) }
}

// The `span` leaves below a node, which is one of `level` nodes at its depth.
spec data Leaves { from: Int, span: Int, level: Int }

spec fn are_below(leaves: Leaves, at: Int, width: Int) -> Bool {
  is_power_of_two(leaves.span)
    and is_power_of_two(leaves.level)
    and 1 <= leaves.span
    and 1 <= leaves.level <= at < 2 * leaves.level
    and leaves.level <= width
    and leaves.level * leaves.span == width
    and leaves.from == at * leaves.span
    and width <= leaves.from
    and leaves.from + leaves.span <= 2 * width
}

spec fn parent_of(leaves: Leaves, at: Int) -> Leaves {
  from = if at % 2 == 0 { leaves.from } else { leaves.from - leaves.span }
  Leaves { from, span: 2 * leaves.span, level: leaves.level / 2 }
}

proof fn parent_leaves(leaves: Leaves, at: Int, width: Int) {
  require are_below(leaves, at, width), at > 1
  claim are_below(parent_of(leaves, at), at / 2, width)
}

// Whether a peak is the highest of the leaves from `from` to `last`, with the raises before `to`.
spec fn is_highest(nodes: [Node], peak: Peak, from: Int, last: Int, to: Int) -> Bool {
  top = nodes.size / 2 + peak.index
  from <= top <= last < to
    and height_within(nodes, top, to) == peak.height
    and every leaf in from..=last { height_within(nodes, leaf, to) <= peak.height }
}

// A sibling on the right only adds its raises. One on the left may have a higher peak.
proof fn climb(peaks: Peaks, best: Peak, last: Int, at: Int, below: Leaves) {
  spec nodes = peaks.nodes
  spec width = nodes.size / 2
  spec above = parent_of(below, at)

  require at > 1, are_below(below, at, width), are_below(above, at / 2, width)
  require is_highest(nodes, best, below.from, width + last, below.from + below.span)

  claim every peak: Peak {
    if (at % 2 == 0
          and peak.index == best.index
          and peak.height == best.height + nodes[at + 1].raised)
        or (at % 2 == 1
          and peak.height == max(nodes[at - 1].peak.height + nodes[at].raised, best.height)
          and peak.index
            == if peak.height > best.height { nodes[at - 1].peak.index } else { best.index }) {
      is_highest(nodes, peak, above.from, width + last, above.from + above.span)
    }
  }

  (from, middle, to) = (above.from, above.from + below.span, above.from + above.span)
  node_sums_up(peaks, at - at % 2, below.span, from)
  node_sums_up(peaks, at - at % 2 + 1, below.span, middle)
  prove every leaf in from..middle {
    height_within(nodes, leaf, to)
      == height_within(nodes, leaf, middle) + raised_in(nodes, middle, to)
  }
}
