// Ties each of the logic's worlds, which after a showing are versions, to the user's world that
// it's a version of.

import ./partition { Partition, World, are_in_given_order, max_worlds }

// Until there's a showing, each world is its own only version, and `origins` is empty.
pub type Versions {
  pub readonly count: Size,
  origins: List<World>,

  // For each showing, the position that was shown in each version.
  shown: List<List<Size>>,
}
  claim @count <= max_worlds and (@shown.is_empty() or @origins.size == @count)
  claim every positions in @shown { positions.size == @count }

  // Versions go by their world's order, then by the position at each showing in turn.
  claim every later in 0..@count {
    every sooner in 0..later {
      @shown.is_empty() or comes_before(@origins, @shown, sooner, later)
    }
  }

spec fn comes_before(origins: [World], shown: [List<Size>], a: Int, b: Int) -> Bool {
  one = origins.get(a) else return false
  other = origins.get(b) else return false
  if one != other { return one < other }
  any at, positions in shown {
    positions.get(a) is some(low)
      and positions.get(b) is some(high)
      and low < high
      and every same in 0..at { shown[same].get(a) == shown[same].get(b) }
  }
}

pub fn Versions.new(world_count: Size) -> Versions {
  require world_count <= max_worlds

  Versions { count: world_count, origins: [], shown: [] }
}

// Returns the versions that a showing leaves. Each goes on from one of `sources`, with the position
// that's at the same place in `positions`.
pub fn Versions.after_showing(self, sources: [World], take positions: List<Size>) -> Versions {
  proved require sources.size == positions.size and sources.size <= max_worlds
  proved require every source in sources { source < @count }
  proved require every later, source in sources {
    every sooner in 0..later {
      sources[sooner] < source
        or (sources[sooner] == source and positions[sooner] < positions[later])
    }
  }

  claim result.count == sources.size
  claim every at, source in sources {
    result.origin(World(at)) == @origin(source)
      and result.history(World(at)) == @history(source) + [(old positions)[at]]
  }

  var shown = @shown.map(earlier => sources.map(source => earlier[source]))
  shown.push(positions)
  Versions { count: sources.size, origins: sources.map(source => @world_of(source)), shown }
}

pub fn Versions.world_of(self, version: World) -> World {
  proved require version < @count

  claim result == @origin(version)

  if @shown.is_empty() { version } else { @origins[version] }
}

// Returns the position that was shown in this version at each showing so far.
pub fn Versions.shown_in(self, version: World) -> List<Size> {
  proved require version < @count

  claim result == @history(version)

  @shown.map(positions => positions[version])
}

// Returns the values of the worlds that these are versions of, each once.
pub fn Versions.values_of<W: Owned + Copy>(self, versions: [World], values: [W]) -> List<W> {
  proved require are_in_given_order(versions) and @are_of(values.size)
  proved require every version in versions { version < @count }

  claim never panics
  claim terminates
  claim identical(result, @worlds_among(versions).map(world => values[world]))

  proof @lists_each_once(versions)
  if @shown.is_empty() { return versions.map(world => value_at(values, world)) }
  @worlds_of(versions).map(world => value_at(values, world))
}

// This is apart from `values_of`, which each importer proves again for its own type.
fn Versions.worlds_of(self, versions: [World]) -> List<World> {
  proved require not @shown.is_empty() and every version in versions { version < @count }

  claim result == @worlds_among(versions)

  var worlds = versions.map(version => @origins[version])
  worlds.dedup()
  worlds
}

// A page's release would reject a plain index here. See the note on `Situation`.
pub fn value_at<W: Owned + Copy>(values: [W], world: World) -> W {
  proved require world < values.size

  claim never panics

  values.get(world) else panic("the caller has proved that it's there")
}

// Takes groups of worlds, and puts each version in its world's group.
pub fn Versions.spread_groups(self, take groups: Partition) -> Partition {
  proved require @are_of(groups.labels.size)

  if @shown.is_empty() { groups } else { groups.among(@origins) }
}

// Takes a truth for each world, and returns one for each version.
pub fn Versions.spread_truths(self, take truths: List<Bool>) -> List<Bool> {
  proved require @are_of(truths.size)

  if @shown.is_empty() { truths } else { @origins.map(world => truths[world]) }
}

// The world that this is a version of.
pub spec fn Versions.origin(self, version: World) -> World {
  if @shown.is_empty() { version } else { @origins.get(version) else version }
}

// The positions that were shown in this version.
pub spec fn Versions.history(self, version: World) -> [Size] {
  @shown.map(positions => positions.get(version) else 0)
}

// The worlds that these are versions of.
pub spec fn Versions.worlds_among(self, versions: [World]) -> [World] {
  versions.map(version => @origin(version)).deduped()
}

// Whether these are versions of a list of this many worlds.
pub spec fn Versions.are_of(self, world_count: Int) -> Bool {
  if @shown.is_empty() {
    @count == world_count
  } else {
    every world in @origins { world < world_count }
  }
}

// A list of worlds has each one that has a version here, once, in the order given.
pub proof fn Versions.lists_each_once(self, versions: [World]) {
  require are_in_given_order(versions) and every version in versions { version < @count }

  claim are_in_given_order(@worlds_among(versions))
  claim if @shown.is_empty() { @worlds_among(versions) == versions }
  claim every world: World {
    @worlds_among(versions).has(world) == any version in versions { @origin(version) == world }
  }

  origins = versions.map(version => @origin(version))
  prove every later, world in origins {
    every sooner in 0..later { origins[sooner] <= world }
  }
}

// Whether each of `these` is a version of a world that one of `those` is, among `other`.
pub spec fn Versions.are_among(self, these: [World], other: Versions, those: [World]) -> Bool {
  every version in these {
    any its in those { @origin(version) == other.origin(its) }
  }
}

pub proof fn Versions.lists_the_same(self, these: [World], other: Versions, those: [World]) {
  require are_in_given_order(these) and every version in these { version < @count }
  require are_in_given_order(those) and every version in those { version < other.count }
  require @are_among(these, other, those) and other.are_among(those, self, these)

  claim @worlds_among(these) == other.worlds_among(those)

  @lists_each_once(these)
  other.lists_each_once(those)
  same_members_sorted(@worlds_among(these), other.worlds_among(those), (a, b) => a < b)
}
