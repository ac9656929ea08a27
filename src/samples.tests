// The customers and the clock that the tests share.
import json
import ./customers { Customer, Customers }

// Acme permits widening, but not of its videos. Bolt doesn't permit it. Cove's files are inside
// Acme's.
pub const customers_json = `
  [
    {"name": "acme", "root": "/acme/", "users": [0, 1], "widen_at": 3,
     "protected": ["/acme/media/video/"]},
    {"name": "bolt", "root": "/bolt/", "users": [0, 2]},
    {"name": "cove", "root": "/acme/hosted/cove/", "users": [3], "widen_at": 2}
  ]
  `

// Here it's Bolt that permits widening, and nobody is inside Acme.
pub const acme_and_bolt = `
  [
    {"name": "acme", "root": "/acme/", "users": [0, 1]},
    {"name": "bolt", "root": "/bolt/", "users": [0, 2], "widen_at": 3}
  ]
  `

// Cove is inside that Acme, and root is listed for all three.
pub const acme_bolt_and_cove: Text =
  acme_and_bolt.replace("3}", `3}, {"name": "cove", "root": "/acme/hosted/cove/", "users": [0, 3]}`)

pub fn customers() -> Customers {
  Customers(json.decode_strict<List<Customer>>(customers_json))
}

pub fn at(seconds: Int) -> MonotonicTime { MonotonicTime.distant_past() + seconds * 1s }
