// Splits numbered members into groups that look alike. That describes both what an agent can
// observe and what value a variable has. The members may be members, versions or positions in a
// list.

import ./versions { max_versions }

// A label is a group's number, so two members are in the same group if they have the same label.
pub type Partition { pub readonly labels: List<u32>, pub readonly group_count: Size }
  claim every label in @labels { label < @group_count }

// Takes a key for each member, and puts two members in the same group if their keys are equal.
pub fn Partition.of<K: Key + Owned + Copy>(keys: [K]) -> Partition {
  claim result.labels.size == keys.size and result.group_count <= keys.size
  claim every a in 0..keys.size {
    every b in 0..keys.size {
      (result.labels[a] == result.labels[b]) == (keys[a] == keys[b])
    }
  }

  var label_of = Map<K, u32>(), labels = List<u32>()
  for at, key in keys {
    invariant labels.size == at
    invariant every done in 0..at { label_of.get(keys[done]) == labels[done] }
    invariant every _, label in label_of { label < label_of.size }
    invariant every a, label in label_of {
      every b, other in label_of {
        if label == other { a == b }
      }
    }

    next = u32(label_of.size)
    labels.push(label_of.get_or_insert(key, next))
  }

  Partition { labels, group_count: label_of.size }
}

// A new label costs about as much as clearing this many entries of a table.
const max_groups_per_member = 32

// Returns the groups among just `members`, with a label for each position in that list. Callers
// make tables with an entry for each group, so if nearly all are now empty, the rest get new
// labels.
pub fn Partition.among(self, members: [u32]) -> Partition {
  proved require every member in members { member < @labels.size }

  claim result.labels.size == members.size
  claim result.group_count <= max_groups_per_member * members.size
  claim every a, one in members {
    every b, other in members {
      (result.labels[a] == result.labels[b]) == @are_alike(one, other)
    }
  }

  labels = members.map(member => @labels[member])
  if @group_count > max_groups_per_member * members.size { return Partition.of(labels) }
  Partition { labels, group_count: @group_count }
}

// Returns the groups whose members are together here, and have the same key too.
pub fn Partition.split_by<K: Key + Owned + Copy>(self, keys: [K]) -> Partition {
  proved require keys.size == @labels.size

  claim result.labels.size == keys.size
  claim every a in 0..keys.size {
    every b in 0..keys.size {
      (result.labels[a] == result.labels[b]) == (@labels[a] == @labels[b] and keys[a] == keys[b])
    }
  }

  Partition.of(List.filled_by(keys.size, at => (@labels[at], keys[at])))
}

// Returns the same groups, each labeled by the position of its first member.
pub fn Partition.tidied(self) -> Partition {
  proved require @labels.size <= max_versions

  claim result.labels.size == @labels.size and result.is_tidy()
  claim every a in 0..@labels.size {
    every b in 0..@labels.size {
      (result.labels[a] == result.labels[b]) == (@labels[a] == @labels[b])
    }
  }

  var first = List.filled(@group_count, u32(0))
  for at, label in reverse @labels {
    invariant first.size == @group_count and every done in at..@labels.size {
      first[@labels[done]] <= done and @labels[first[@labels[done]]] == @labels[done]
    }

    first[label] = u32(at)
  }

  Partition { labels: @labels.map(label => first[label]), group_count: @labels.size }
}

// Whether each label is the position of the first member that has it.
pub spec fn Partition.is_tidy(self) -> Bool {
  @group_count == @labels.size
    and every at, label in @labels { label <= at and @labels[label] == label }
}

// The tidy groups of the members that are alike, with a label for each position in `members`.
pub spec fn Partition.relating(members: [u32], are_alike: fn(u32, u32) -> Bool) -> Partition {
  opaque

  require members.size <= max_versions
  require every a in members {
    every b in members {
      if are_alike(a, b) {
        every c in members { are_alike(a, c) == are_alike(b, c) } and are_alike(b, a)
      }
    }
  }

  claim result.labels.size == members.size and result.is_tidy()
  claim every a, one in members {
    every b, other in members {
      (result.labels[a] == result.labels[b]) == (one == other or are_alike(one, other))
    }
  }

  labels = members.map(
    member => u32(members.find_where(first => first == member or are_alike(first, member)) else 0)
  )
  Partition { labels, group_count: members.size }
}

// There's only one tidy way to label the same groups.
pub proof fn tidy_labels_are_equal(one: Partition, other: Partition) {
  require one.is_tidy() and other.is_tidy() and one.labels.size == other.labels.size
  require every a in 0..one.labels.size {
    every b in 0..one.labels.size {
      (one.labels[a] == one.labels[b]) == (other.labels[a] == other.labels[b])
    }
  }

  claim one == other
}

pub spec fn Partition.are_alike(self, a: u32, b: u32) -> Bool { @labels.get(a) == @labels.get(b) }
