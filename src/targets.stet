// The paths that can be purged. One that ends in a slash is a folder, one that ends in a star
// stands for all that begin with the rest of it, and any other is a file.
//
// Every rule compares paths as text, so each has only one spelling. Nothing is decoded.
must only panic explicitly

pub const max_bytes = 4096  // This is Linux's PATH_MAX.

pub type Target = Text
  where is_target(it),
    "must be an absolute path of at most 4,096 bytes of UTF-8, with no control character or empty, . or .. part"

pub type Folder = Text
  where is_target(it) and is_folder(it),
    "must be an absolute path that ends in a slash, with no empty, . or .. part"

pub fn is_target(path: Str) -> Bool {
  path.size <= max_bytes
    and path.starts_with("/")
    and path.bytes.all(byte => byte >= ' ' and byte != 0x7f)
    and not (path.contains("//") or path.contains("/./") or path.contains("/../"))
    and not (path.ends_with("/.") or path.ends_with("/.."))
    and not has_escaped_byte(path)
}

// U+10FE80 to U+10FEFF stand for the bytes of a name that isn't UTF-8 (`system.decode_file_name`),
// so the command would be given a different path. These are the first three bytes of each.
fn has_escaped_byte(path: Str) -> Bool {
  path.bytes.contains([0xf4, 0x8f, 0xba]) or path.bytes.contains([0xf4, 0x8f, 0xbb])
}

pub fn is_folder(path: Str) -> Bool { path.ends_with("/") }

pub fn is_starred(path: Str) -> Bool { path.ends_with("*") }

// Whether a request for `asked` is a request to purge `path`.
pub spec fn stands_for(asked: Str, path: Str) -> Bool {
  if asked.bytes.last() == '*' {
    asked.bytes[..asked.size - 1].is_prefix_of(path.bytes)
  } else {
    covers(asked, path)
  }
}

// Says whether a star follows part of a name, so that its folder holds more than was asked for.
pub fn needs_widening(path: Str) -> Bool { is_starred(path) and not path.ends_with("/*") }

// Returns the narrowest purge that satisfies a request for the path. The command can't match part
// of a name, so for a star that's the folder that it's in.
pub fn target_of(path: Str) -> Str {
  claim covers(result, path) and (is_starred(path) or result == path)
  claim if path.starts_with("/") and is_starred(path) {
    is_folder(result) and not path.bytes[result.size..].has('/')
  }

  if is_starred(path) and parent(path) is some(folder) { folder } else { path }
}

// Says whether a purge of `wide` removes everything that `path` names.
pub fn covers(wide: Str, path: Str) -> Bool {
  wide == path or (is_folder(wide) and path.starts_with(wide))
}

// Whether a purge of `target` could remove `path`. A command such as `rm -rf` takes a file's name
// for the folder of that name, as if it had a slash added.
pub spec fn reaches(target: Str, path: Str) -> Bool {
  covers(target, path)
    or (not is_folder(target) and (target.bytes + ['/']).is_prefix_of(path.bytes))
}

pub fn overlaps(one: Str, other: Str) -> Bool { covers(one, other) or covers(other, one) }

// Returns the folder that `path` is directly in, or none for "/".
pub fn parent(path: Str) -> Str? {
  claim if result is some(folder) {
    is_folder(folder) and covers(folder, path) and folder.size < path.size
  }

  // It's the innermost one.
  claim every outer: Text {
    if covers(outer, path) and outer != path { result is some(folder) and covers(outer, folder) }
  }

  if path.is_empty() { return none }
  slash = try path.bytes[..path.size - 1].find_last('/')
  path[..slash + 1]
}

// Only a purge of a file with a star in its name could cover a starred path and miss what it means.
pub proof fn stars_are_covered(target: Str, asked: Str, path: Str) {
  require covers(target, asked), not is_starred(target)

  claim if stands_for(asked, path) { covers(target, path) }
}

// A request's own run removes more than it stands for only if that counts as widening.
pub proof fn only_widening_purges_more(asked: Target, path: Str) {
  require not needs_widening(asked)

  claim covers(target_of(asked), path) == stands_for(asked, path)
}

// This is why work can be merged again and again, and still cover each of its requests.
pub proof fn covering_is_transitive(outer: Str, middle: Str, inner: Str) {
  claim if covers(outer, middle) and covers(middle, inner) { covers(outer, inner) }
}

// Two purges that remove the same path are never side by side: one of them contains the other.
pub proof fn purges_of_one_path_overlap(one: Str, other: Str, path: Str) {
  claim if covers(one, path) and covers(other, path) { overlaps(one, other) }
}

// A folder's purge stops at its own name, so one of /acme/ can't reach /acme-old/.
pub proof fn only_whole_names_are_covered(wide: Str, path: Str) {
  claim covers(wide, path)
    == (wide.size <= path.size
      and path.bytes[..wide.size] == wide.bytes
      and (wide.size == path.size or (wide.size > 0 and path[wide.size - 1] == '/')))
}
