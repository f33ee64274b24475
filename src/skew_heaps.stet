// Min-heaps that merge in amortized logarithmic time. Their items are the numbers from 0 up to some
// count, and each is in one heap at most. A heap is named by its least item, or none if it's empty.

data Children { left: Size? = none, right: Size? = none }

pub type SkewHeaps { children: List<Children> }

// Every item starts in a heap of its own.
pub fn SkewHeaps.new(item_count: Size) -> SkewHeaps {
  SkewHeaps { children: List.filled(item_count, Children {}) }
}

// Adds the next item, in a heap of its own, and returns it.
pub fn SkewHeaps.add(edit self) -> Size {
  @children.push(Children {})
  @children.size - 1
}

// Merges two different heaps. This is a loop because one path can be as long as a heap.
pub fn SkewHeaps.merge(edit self, first: Size?, second: Size?) -> Size? {
  one = first else return second
  other = second else return first
  root = min(one, other)
  var parent = root, rest = max(one, other)
  loop {
    // The parent's right heap is merged with the rest, and the result goes on its left.
    Children { left, right } = @children[parent]
    next = right else {
      @children[parent] = Children { left: rest, right: left }
      return root
    }

    @children[parent] = Children { left: min(next, rest), right: left }
    (parent, rest) = (min(next, rest), max(next, rest))
  }
}

// Removes a heap's least item for good, and returns what's left.
pub fn SkewHeaps.pop(edit self, least: Size) -> Size? {
  Children { left, right } = @children[least]
  @merge(left, right)
}
