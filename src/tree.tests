import ./jobs { Origin }
import ./samples { at }

fn request_for(path: Str, number: Int, due: Int) -> Request {
  Request {
    number,
    origin: Origin { caller: 1, line: number },
    customer: 0,
    path,
    deadline: at(due),
  }
}

// Adds requests, each with a deadline, and returns the jobs in the order in which they would run.
fn condense(requests: [(Text, Int)]) -> Text {
  var tree = Tree(samples.customers()), runs = List<Text>()
  for number, (path, due) in requests { tree.add(request_for(path, number, due)) }
  while tree.take_most_urgent() is some(job) {
    runs.push("{job.target} by {(job.deadline - at(0)).seconds()} for {job.requests.size}")
  }

  runs.join(", ")
}

test "unrelated requests run in the order of their deadlines" {
  expect condense([]) == ""
  expect condense([("/bolt/a", 9), ("/bolt/ab", 2), ("/bolt/a/", 5)])
    == "/bolt/ab by 2 for 1, /bolt/a/ by 5 for 1, /bolt/a by 9 for 1"
}

test "a repeated request is merged, and keeps the earlier deadline" {
  expect condense([("/bolt/a", 3), ("/bolt/a", 9)]) == "/bolt/a by 3 for 2"
  expect condense([("/bolt/a", 9), ("/bolt/a", 3)]) == "/bolt/a by 3 for 2"
}

test "a folder absorbs what's in it, whichever came first" {
  expect condense([("/bolt/a/b/c", 4), ("/bolt/a/", 9), ("/bolt/z", 3), ("/bolt/a/d", 2)])
    == "/bolt/a/ by 2 for 3, /bolt/z by 3 for 1"
}

test "a folder doesn't absorb its neighbors in the alphabet" {
  expect condense([("/bolt/a.b", 1), ("/bolt/a0", 2), ("/bolt/a/", 3), ("/bolt/a/~", 4)])
    == "/bolt/a.b by 1 for 1, /bolt/a0 by 2 for 1, /bolt/a/ by 3 for 2"
}

test "crowded siblings become their folder, which takes what's deeper too" {
  expect condense([("/acme/css/a", 5), ("/acme/css/b", 4), ("/acme/css/b", 6)])
    == "/acme/css/b by 4 for 2, /acme/css/a by 5 for 1"
  expect condense([
    ("/acme/css/old/a", 2),
    ("/acme/css/a", 5),
    ("/acme/css/b/", 4),
    ("/acme/css/c", 6),
  ]) == "/acme/css/ by 2 for 4"
}

test "widening climbs, but no further than the customer's root" {
  paths = ["a/1", "a/2", "b/1", "b/2"]
  expect condense(paths.map(path => ("/acme/hosted/cove/{path}", 1)))
    == "/acme/hosted/cove/ by 1 for 4"
}

test "nothing is widened without permission, near a protected folder or around another customer" {
  folder = each("/bolt/", "/acme/media/", "/acme/media/video/", "/acme/hosted/", "/acme/")
  expect condense([("{folder}a", 1), ("{folder}b", 2), ("{folder}c", 3)])
    == "{folder}a by 1 for 1, {folder}b by 2 for 1, {folder}c by 3 for 1"
}

// The model is a plain list of purges, with the sample customers' policy written out by hand.
data Purge { target: Text, deadline: Int, numbers: List<Int> }

table Place | folder: Str            | widen_at: Int? {
  css       | "/acme/css/"           | 3
  old_css   | "/acme/css/a/"         | 3
  media     | "/acme/media/"         | none
  video     | "/acme/media/video/"   | none
  hosted    | "/acme/hosted/"        | none
  cove      | "/acme/hosted/cove/"   | 2
  cove_a    | "/acme/hosted/cove/a/" | 2
  bolt      | "/bolt/"               | none
}

table Leaf | text: Str {
  a        | "a"
  b        | "b"
  c        | "c"
  a_folder | "a/"
  b_folder | "b/"
  star     | "*"
  a_star   | "a/*"
  mid_star | "*a"
}

type Due = Int where 0 <= it <= 5
type Step = ask(Place, Leaf, Due) | ask_siblings(Place, Due) | run

fn is_in(path: Str, target: Str) -> Bool {
  if target.ends_with("/") { path.starts_with(target) } else { path == target }
}

fn merge(edit model: List<Purge>, target: Str) {
  parts = model.filter(purge => is_in(purge.target, target))
  model.retain(purge => not is_in(purge.target, target))
  model.push(Purge {
    target,
    deadline: parts.map(part => part.deadline).sorted()[0],
    numbers: parts.flat_map(part => part.numbers).sorted(),
  })
}

fn add_to_model(edit model: List<Purge>, path: Str, deadline: Int, number: Int) {
  own_target = if path.ends_with("*") { "{path.cut_last('/').0}/" } else { copy path }
  model.push(Purge { target: own_target, deadline, numbers: [number] })
  for target in model.map(purge => copy purge.target).sorted().reversed() {
    merge(edit model, target)
  }

  // Inner folders come later in the table.
  for place in reverse Place.all {
    siblings = model.count(purge => {
      name = purge.target.strip_prefix(place.folder) else return false
      name != "" and not name.trim_suffix("/").contains("/")
    })

    if place.widen_at is some(crowd) and siblings >= crowd { merge(edit model, place.folder) }
  }
}

fn run_both(edit tree: Tree, edit model: List<Purge>) {
  model.sort_by(purge => (purge.deadline, purge.target[..]))
  expected: Purge? = if model.is_empty() { none } else { model.remove(0) }
  actual = tree.take_most_urgent().map(job => Purge {
    target: job.target,
    deadline: (job.deadline - at(0)).seconds(),
    numbers: job.requests.map(request => request.number).sorted(),
  })

  expect actual == expected
}

test "the tree agrees with a plain list" (steps: List<Step>) {
  var tree = Tree(samples.customers()), model = List<Purge>(), number = 0
  for step in steps {
    (paths, due): (List<Text>, Int) = match step {
      :ask(place, leaf, due) => (["{place.folder}{leaf.text}"], due)
      :ask_siblings(place, due) => (["{place.folder}b", "{place.folder}c"], due)
      :run => {
        run_both(edit tree, edit model)
        continue
      }
    }

    for path in paths {
      number += 1
      tree.add(request_for(path, number, due))
      add_to_model(edit model, path, due, number)
    }
  }

  while not model.is_empty() { run_both(edit tree, edit model) }
  expect tree.jobs.is_empty() and tree.by_deadline.is_empty() and tree.children.is_empty()
}
