// Lists the members of any group in time proportional to its size, without keeping a list for each.

import ./partition { Partition }

// Members are positions in the list of remaining versions. Each group is linked from its last
// member back to its first.
pub type Members { pub readonly labels: List<u32>, last: List<Size?>, previous: List<Size?> }
  claim @previous.size == @labels.size
  claim every at, label in @labels {
    label < @last.size and is_last_before(@labels, label, at, @previous[at])
  }
  claim every label, member in @last { is_last_before(@labels, label, @labels.size, member) }

pub fn Members.new(take groups: Partition) -> Members {
  claim result.labels == old groups.labels

  labels = groups.labels
  var last = List<Size?>.filled(groups.group_count, none), previous = List<Size?>()
  for at, label in labels {
    invariant every each, member in last { is_last_before(labels, each, at, member) }

    previous.push(last[label])
    last[label] = at
  }

  Members { labels, last, previous }
}

// Returns every member of the group that `member` is in.
pub fn Members.alike(self, member: Size) -> List<Size> {
  require member < @labels.size

  claim every other in result { other < @labels.size and @labels[other] == @labels[member] }
  claim every other, label in @labels {
    if label == @labels[member] { result.has(other) }
  }

  var found = List<Size>(), next = @last[@labels[member]]
  spec var end: Int = @labels.size
  while next is some(at) {
    invariant 0 <= end <= @labels.size and is_last_before(@labels, @labels[member], end, next)
    invariant every other in end..@labels.size {
      if @labels[other] == @labels[member] { found.has(other) }
    }

    decreases end

    found.push(at)
    next = @previous[at]
    spec end = at
  }

  found
}

// Whether `found` is the last position before `end` that has the label, or none if none has it.
spec fn is_last_before(labels: [u32], label: Int, end: Int, found: Size?) -> Bool {
  if found is some(at) {
    at < end and labels.get(at) is some(its) and its == label and every later, other in labels {
      if at < later < end { other != label }
    }
  } else {
    every at, other in labels {
      if at < end { other != label }
    }
  }
}
