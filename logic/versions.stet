// A showing splits a world into versions, so the logic reasons about versions throughout. This ties
// each of them to the user's world that it's a version of.

import ./partition { Partition }

// A position in the list of worlds that the user gave.
pub type World = u32

// A position among all the versions that the last showing left. Until there's a showing, each world
// is its own only version, and has the same number.
pub type Version = u32

pub const max_versions = 0xffff_ffff
pub const max_worlds = max_versions

// Whether these worlds or versions are in their order, with none repeated.
pub spec fn are_ascending(numbers: [u32]) -> Bool {
  every at, number in numbers {
    every before in 0..at { numbers[before] < number }
  }
}

// Where each version came from. Until there's a showing, `worlds` is empty.
pub type Origins {
  pub readonly version_count: Size,
  worlds: List<World>,

  // For each showing, the position that was shown in each version.
  shown: List<List<Size>>,
}
  claim @version_count <= max_versions and (@shown.is_empty() or @worlds.size == @version_count)
  claim every positions in @shown { positions.size == @version_count }

  // Versions go by their world's order, then by the position at each showing in turn.
  claim every later in 0..@version_count {
    every sooner in 0..later {
      @shown.is_empty() or comes_before(@worlds, @shown, sooner, later)
    }
  }

spec fn comes_before(worlds: [World], shown: [List<Size>], a: Int, b: Int) -> Bool {
  one = worlds.get(a) else return false
  other = worlds.get(b) else return false
  if one != other { return one < other }
  any at, positions in shown {
    positions.get(a) is some(low)
      and positions.get(b) is some(high)
      and low < high
      and every same in 0..at { shown[same].get(a) == shown[same].get(b) }
  }
}

pub fn Origins.new(world_count: Size) -> Origins {
  require world_count <= max_worlds

  Origins { version_count: world_count, worlds: [], shown: [] }
}

// Returns the versions that a showing leaves. Each goes on from one of `sources`, with the position
// that's at the same place in `positions`.
pub fn Origins.after_showing(self, sources: [Version], take positions: List<Size>) -> Origins {
  proved require sources.size == positions.size and sources.size <= max_versions
  proved require every source in sources { source < @version_count }
  proved require every later, source in sources {
    every sooner in 0..later {
      sources[sooner] < source
        or (sources[sooner] == source and positions[sooner] < positions[later])
    }
  }

  claim result.version_count == sources.size
  claim every at, source in sources {
    result.origin(Version(at)) == @origin(source)
      and result.history(Version(at)) == @history(source) + [(old positions)[at]]
  }

  var shown = @shown.map(earlier => sources.map(source => earlier[source]))
  shown.push(positions)
  Origins { version_count: sources.size, worlds: sources.map(source => @world_of(source)), shown }
}

pub fn Origins.world_of(self, version: Version) -> World {
  proved require version < @version_count

  claim result == @origin(version)

  if @shown.is_empty() { version } else { @worlds[version] }
}

// Returns the position that was shown in this version at each showing so far.
pub fn Origins.shown_in(self, version: Version) -> List<Size> {
  proved require version < @version_count

  claim result == @history(version)

  @shown.map(positions => positions[version])
}

// Returns the values of the worlds that these are versions of, each once.
pub fn Origins.values_of<W: Owned + Copy>(self, versions: [Version], values: [W]) -> List<W> {
  proved require are_ascending(versions) and @are_of(values.size)
  proved require every version in versions { version < @version_count }

  claim never panics
  claim terminates
  claim identical(result, @worlds_among(versions).map(world => values[world]))

  proof @lists_each_once(versions)
  if @shown.is_empty() { return versions.map(world => value_at(values, world)) }
  @worlds_of(versions).map(world => value_at(values, world))
}

// This and `value_at` keep guards out of `values_of`, which is generic. See "Keeping importers
// releasable" in AGENTS.md.
fn Origins.worlds_of(self, versions: [Version]) -> List<World> {
  proved require not @shown.is_empty() and every version in versions { version < @version_count }

  claim result == @worlds_among(versions)

  var worlds = versions.map(version => @worlds[version])
  worlds.dedup()
  worlds
}

pub fn value_at<W: Owned + Copy>(values: [W], world: World) -> W {
  proved require world < values.size

  claim never panics

  values.get(world) else panic("the caller has proved that it's there")
}

// Takes groups of worlds, and puts each version in its world's group.
pub fn Origins.spread_groups(self, take groups: Partition) -> Partition {
  proved require @are_of(groups.labels.size)

  if @shown.is_empty() { groups } else { groups.among(@worlds) }
}

// Takes a truth for each world, and returns one for each version.
pub fn Origins.spread_truths(self, take truths: List<Bool>) -> List<Bool> {
  proved require @are_of(truths.size)

  if @shown.is_empty() { truths } else { @worlds.map(world => truths[world]) }
}

// The world that this is a version of.
pub spec fn Origins.origin(self, version: Version) -> World {
  if @shown.is_empty() { version } else { @worlds.get(version) else version }
}

// The positions that were shown in this version.
pub spec fn Origins.history(self, version: Version) -> [Size] {
  @shown.map(positions => positions.get(version) else 0)
}

// The worlds that these are versions of.
pub spec fn Origins.worlds_among(self, versions: [Version]) -> [World] {
  versions.map(version => @origin(version)).deduped()
}

// Whether these are versions of a list of this many worlds.
pub spec fn Origins.are_of(self, world_count: Int) -> Bool {
  if @shown.is_empty() {
    @version_count == world_count
  } else {
    every world in @worlds { world < world_count }
  }
}

// A list of worlds has each one that has a version here, once, in the order given.
pub proof fn Origins.lists_each_once(self, versions: [Version]) {
  require are_ascending(versions) and every version in versions { version < @version_count }

  claim are_ascending(@worlds_among(versions))
  claim if @shown.is_empty() { @worlds_among(versions) == versions }
  claim every world: World {
    @worlds_among(versions).has(world) == any version in versions { @origin(version) == world }
  }

  origins = versions.map(version => @origin(version))
  prove every later, world in origins {
    every sooner in 0..later { origins[sooner] <= world }
  }
}

// Whether each of `these` is a version of a world that one of `those` is, among `other`.
pub spec fn Origins.are_among(self, these: [Version], other: Origins, those: [Version]) -> Bool {
  every version in these {
    any its in those { @origin(version) == other.origin(its) }
  }
}

pub proof fn Origins.lists_the_same(self, these: [Version], other: Origins, those: [Version]) {
  require are_ascending(these) and every version in these { version < @version_count }
  require are_ascending(those) and every version in those { version < other.version_count }
  require @are_among(these, other, those) and other.are_among(those, self, these)

  claim @worlds_among(these) == other.worlds_among(those)

  @lists_each_once(these)
  other.lists_each_once(those)
  same_members_sorted(@worlds_among(these), other.worlds_among(those), (a, b) => a < b)
}
