// Looks up a node's children, given each node's parent. Nodes are numbered from 0.
//
// The graph library can do this too, but it doesn't claim that a child is listed only once.

// Each node's children form a linked list, and so do the nodes that have no parent.
pub type Children {
  pub readonly parents: ProofOnly<List<Size?>>,
  first_root: Size?,
  first_child: List<Size?>,
  next_sibling: List<Size?>,
}
  claim @first_child.size == @parents.size and @next_sibling.size == @parents.size
  claim is_first_child(@parents, none, 0, @first_root)
  claim every node, child in @first_child { is_first_child(@parents, Size(node), 0, child) }
  claim every node, sibling in @next_sibling {
    is_first_child(@parents, @parents[node], node + 1, sibling)
  }

// Whether `child` is the first of the parent's children that's numbered `from` or higher.
spec fn is_first_child(parents: [Size?], parent: Size?, from: Int, child: Size?) -> Bool {
  end = child else parents.size
  (child is none or (0 <= from <= end < parents.size and parents[end] == parent))
    and every node in max(from, 0)..min(end, parents.size) { parents[node] != parent }
}

pub fn Children.new(parents: [Size?]) -> Children {
  claim result.parents == parents

  var first_root: Size? = none
  var first_child = List<Size?>.filled(parents.size, none), next_sibling = copy first_child
  for node in reverse 0..parents.size {
    invariant is_first_child(parents, none, node, first_root)
    invariant every parent, child in first_child {
      is_first_child(parents, Size(parent), node, child)
    }

    invariant every done in node..parents.size {
      is_first_child(parents, parents[done], done + 1, next_sibling[done])
    }

    if parents[node] is some(parent) {
      next_sibling[node] = replace(edit first_child[parent], node)
    } else {
      next_sibling[node] = replace(edit first_root, node)
    }
  }

  Children { parents: proof_only(parents.list()), first_root, first_child, next_sibling }
}

pub fn Children.of(self, parent: Size?) -> List<Size> {
  // Each child is given once, and nothing else is.
  claim every node: Size {
    result.count_of(node) == if node < @parents.size and @parents[node] == parent { 1 } else { 0 }
  }

  claim terminates

  var children = List<Size>()
  var next = if parent is some(node) { @first_child[node] } else { @first_root }
  while next is some(child) {
    invariant if next is some(node) { node < @parents.size and @parents[node] == parent }
    invariant every node: Size {
      children.count_of(node)
        == if node < (next else @parents.size) and @parents[node] == parent { 1 } else { 0 }
    }

    decreases @next_sibling.size - (next else @next_sibling.size)

    children.push(child)
    next = @next_sibling[child]
  }

  children
}
