// The named parts of a page, which all of its layouts share.
import json { Json }
import ./grid { RegionId }
import ./names { Name, NameError }

pub const max_regions = 12
pub const largest_min_width = 4000

pub type MinWidth = Int where 0 <= it <= largest_min_width

// The HTML element that holds a region.
pub type Tag = header | nav | main | article | section | figure | aside | footer

// A region is too narrow wherever it has less than its `min_width`.
pub data Region { key id: RegionId, name: Name, tag: Tag = :section, min_width: MinWidth = 120 }

// Saved designs keep an older name for `min_width`. Anywhere else, a "least width" is a column's.
pub Region is Json { min_width as "least_width" }

// They're in reading order, which is their order in the HTML.
pub type Regions { pub readonly all: List<Region> }
  claim @all.size <= max_regions
  // allow(slow-guard): There are at most twelve regions.
  claim every later in 0..@all.size {
    every earlier in 0..later {
      @all[earlier].id != @all[later].id and @all[earlier].name != @all[later].name
    }
  }

pub Regions is Json

pub fn Regions.new() -> Regions { Regions { all: [] } }

pub fn Regions.get(self, id: RegionId) -> Region? { @all[try @position(id)] }

pub fn Regions.position(self, id: RegionId) -> Size? { @all.find_where(region => region.id == id) }

pub fn Regions.is_full(self) -> Bool { @all.size == max_regions }

// The id is the lowest that's free, since it also picks the region's color.
pub fn Regions.add(edit self, name: Name) -> RegionId {
  require not @is_full()
  claim fails == (old @all).any(region => region.name == name)
  claim if fails { @all == old @all }
  claim if succeeds {
    @all.last() is some(added)
      and added.id == result
      and added.name == name
      and @all == old @all + [added]
  }

  if @all.any(region => region.name == name) { fail NameError.taken }
  var id = 0
  while @all.any(region => region.id == id) { id += 1 }
  @all.push(Region { id, name, tag: likely_tag(name) })
  id
}

fn likely_tag(name: Str) -> Tag {
  match name {
    "menu" => :nav
    "sidebar" => :aside
    "hero" | "picture" => :figure
    else => Tag.from_name(name) else :section
  }
}

pub fn Regions.rename(edit self, id: RegionId, name: Name) {
  claim fails == (old @all).any(other => other.name == name and other.id != id)
  claim @all
    == (old @all).map(it => if succeeds and it.id == id { Region { ..it, name } } else { it })

  if @all.any(region => region.name == name and region.id != id) { fail NameError.taken }
  if @position(id) is some(at) { @all[at].name = name }
}

pub fn Regions.set_tag(edit self, id: RegionId, tag: Tag) {
  claim @all == (old @all).map(it => if it.id == id { Region { ..it, tag } } else { it })

  if @position(id) is some(at) { @all[at].tag = tag }
}

pub fn Regions.set_min_width(edit self, id: RegionId, min_width: MinWidth) {
  claim @all == (old @all).map(it => if it.id == id { Region { ..it, min_width } } else { it })

  if @position(id) is some(at) { @all[at].min_width = min_width }
}

pub fn Regions.remove(edit self, id: RegionId) {
  if @position(id) is some(at) { _ = @all.remove(at) }
}

// Moves a region to another place in the reading order.
pub fn Regions.move(edit self, id: RegionId, to: Size) {
  require to < @all.size
  claim is_permutation(@all, old @all)
  claim every from, moved in old @all {
    if moved.id == id {
      @all[to] == moved and @all.without(to) == (old @all).without(from)
    }
  }

  region = @all.remove(@position(id) else return)
  @all.insert(to, region)
}
