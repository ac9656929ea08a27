import ./samples

test "a path belongs to the innermost root, and only that customer's users may purge it" {
  known = samples.customers()
  expect known.authorize(1, "/acme/a") == 0 and known.authorize(2, "/bolt/") == 1
  expect known.authorize(3, "/acme/hosted/cove/") == 2
  expect known.authorize(1, "/acme/hosted/coves") == 0
  for path in ["/bolt/a", "/acme/hosted/cove/a", "/acmes/a", "/acme", "/"] {
    expect known.authorize(1, path) fails :not_yours
  }

  expect known.authorize(3, "/acme/a") fails :not_yours
}

test "a folder can't be purged if another customer is inside it" {
  expect samples.customers().authorize(1, each("/acme/", "/acme/hosted/")) fails :has_other_customer
}

test "a publisher may ask for what's protected" {
  target = each("/acme/media/", "/acme/media/video/", "/acme/media/video/a")
  expect samples.customers().authorize(1, target) == 0
}

fn widens(folder: Str, siblings: Int) -> Bool { samples.customers().should_widen(folder, siblings) }

test widens {
  "/acme/css/", 3              => true
  "/acme/css/", 2              => false
  "/acme/media/videos/", 3     => true
  "/acme/hosted/cove/", 2      => true
  "/bolt/css/", 100            => false
  "/acme/media/", 100          => false
  "/acme/media/video/", 100    => false
  "/acme/media/video/hd/", 100 => false
  "/acme/hosted/", 100         => false
  "/", 100                     => false
}

test "a shared root and a protected folder outside the root are mistakes" {
  acme = Customer { name: "acme", root: "/acme/", users: [] }
  expect Customers([acme, Customer { ..acme, name: "bolt" }]) fails :shared_root("/acme/")
  expect Customers([Customer { ..acme, protected: ["/video/"] }]) fails :stray_protection(
    "acme",
    "/video/",
  )
}
