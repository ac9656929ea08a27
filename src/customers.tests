import ./samples

test "a path belongs to the innermost root, and only that customer's users may purge it" {
  known = samples.customers()
  expect known.authorize(1, "/acme/a") == 0 and known.authorize(2, "/bolt/") == 1
  expect known.authorize(3, "/acme/hosted/cove/") == 2
  expect known.authorize(1, "/acme/hosted/coves") == 0
  for path in ["/bolt/a", "/acme/hosted/cove/a", "/acmes/a", "/acme", "/"] {
    expect known.authorize(1, path) fails :not_yours
  }

  expect known.authorize(3, "/acme/a") fails :not_yours
}

test "a folder can't be purged if another customer is inside it" {
  expect samples.customers().authorize(1, each("/acme/", "/acme/hosted/")) fails :has_other_customer
}

test "a publisher may ask for what's protected" {
  target = each("/acme/media/", "/acme/media/video/", "/acme/media/video/a")
  expect samples.customers().authorize(1, target) == 0
}

test "a starred path is refused if its folder would be" {
  known = samples.customers()
  ending = each("*", "x*", "cove*")
  for folder in ["/", "/bolt/", "/acme/hosted/cove/"] {
    expect known.authorize(1, "{folder}{ending}") fails :not_yours
  }

  for folder in ["/acme/", "/acme/hosted/"] {
    expect known.authorize(1, "{folder}{ending}") fails :has_other_customer
  }

  expect known.authorize(1, "/acme/css/{ending}") == 0
  expect known.authorize(3, "/acme/hosted/cove/{ending}") == 2
}

test "where widening is forbidden, a star may follow a slash, but not part of a name" {
  known = samples.customers()
  folder = each("/bolt/", "/bolt/a/", "/acme/media/", "/acme/media/video/", "/acme/media/video/hd/")
  expect known.authorize(0, "{folder}*") succeeds
  expect known.authorize(0, "{folder}a*.css") succeeds
  expect known.authorize(0, folder + each("logo-*", "v*", "**")) fails :may_not_widen
}

fn widens(folder: Str, siblings: Int) -> Bool { samples.customers().should_widen(folder, siblings) }

test widens {
  "/acme/css/", 3              => true
  "/acme/css/", 2              => false
  "/acme/media/videos/", 3     => true
  "/acme/hosted/cove/", 2      => true
  "/bolt/css/", 100            => false
  "/acme/media/", 100          => false
  "/acme/media/video/", 100    => false
  "/acme/media/video/hd/", 100 => false
  "/acme/hosted/", 100         => false
  "/", 100                     => false
}

test "a shared root and a protected folder outside the root are mistakes" {
  acme = Customer { name: "acme", root: "/acme/", users: [] }
  expect Customers([acme, Customer { ..acme, name: "bolt" }]) fails :shared_root("/acme/")
  expect Customers([Customer { ..acme, protected: ["/video/"] }]) fails :stray_protection(
    "acme",
    "/video/",
  )
}

// In the order of paths, "a.b" comes between "a" and "a/", and "a0" right after all of "a/".
table Name | text: Str {
  a        | "a"
  dotted   | "a.b"
  numbered | "a0"
}

type Names = List<Name> where 1 <= it.size <= 3

fn file_at(names: Names) -> Text { "/" + names.map(name => name.text).join("/") }

test "a path is allowed exactly when `rm -rf` on it would spare every other customer" (
  others: List<Names>,
  names: Names,
  is_folder: Bool,
) {
  roots = Set.of(others.map(other => file_at(other) + "/")).keys()
  host = Customer { name: "host", root: "/", users: [1] }
  known = Customers([host] + roots.map(root => Customer { name: root, root, users: [2] }))
  removed = file_at(names) + "/"
  is_harmful = roots.any(root => root.starts_with(removed) or removed.starts_with(root))
  path = if is_folder { removed } else { file_at(names) }
  if is_harmful {
    expect known.authorize(1, path) fails _
  } else {
    expect known.authorize(1, path) == 0
  }
}
