// Finds which of many folders are around a path or inside it, without looking at all of them.
must only panic explicitly

import sorted { SortedMap }
import ./targets { covers }

pub type FolderIndex {
  pub readonly folders: List<Text> = [],
  positions: SortedMap<Text, Size> = SortedMap.new(),
  longest: Size = 0,
}
  claim @positions.is_valid()
  claim every folder in @folders { @positions.has(folder) and folder.size <= @longest }
  claim every entry in @positions.entries() {
    entry.value < @folders.size and @folders[entry.value] == entry.key
  }

pub fn FolderIndex.new() -> FolderIndex {
  claim result.folders.is_empty()

  FolderIndex {}
}

pub fn FolderIndex.add(edit self, folder: Text) {
  claim @folders == old @folders + [folder]

  _ = @positions.put(folder, @folders.size)
  @longest = max(@longest, folder.size)
  @folders.push(folder)
}

pub fn FolderIndex.has(self, folder: Text) -> Bool {
  claim result == @folders.has(folder)

  @positions.has(folder)
}

// Returns the position in `folders` of the innermost one that covers the path.
pub fn FolderIndex.innermost_over(self, path: Str) -> Size? {
  claim (result is none) == every folder in @folders { not covers(folder, path) }
  claim if result is some(at) {
    at < @folders.size and covers(@folders[at], path) and every other in @folders {
      if covers(other, path) { other.size <= @folders[at].size }
    }
  }

  var outer = path
  loop {
    invariant every folder in @folders { covers(folder, path) == covers(folder, outer) }

    // A path may be 2,000 folders deep, and most of those are too long to be worth looking up.
    if outer.size <= @longest and @positions.get(outer) is some(at) { return at }
    outer = try targets.parent(outer)
  }
}

// Says whether the target covers any folder but itself.
pub fn FolderIndex.has_inside(self, target: Str) -> Bool {
  claim result == any folder in @folders { folder != target and covers(target, folder) }

  nearest = @positions.iter().greater_than(target).next() else return false

  // In the order of paths, all that a target covers comes right after it.
  prove every entry in @positions.entries() {
    if entry.key != target and covers(target, entry.key) { covers(target, nearest.key) }
  }

  covers(target, nearest.key)
}
