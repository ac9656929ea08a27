import ./targets { Target }

fn at(seconds: Int) -> MonotonicTime { MonotonicTime.distant_past() + seconds * 1s }

// Adds requests, each with a deadline, and returns the jobs in the order in which they would run.
fn condense(requests: [(Str, Int)]) -> Text {
  var tree = Tree.new(), runs = List<Text>()
  for number, (path, due) in requests { tree.add(Request { number, path, deadline: at(due) }) }
  while tree.take_most_urgent() is some(job) {
    runs.push("{job.target} by {(job.deadline - at(0)).seconds()} for {job.requests.size}")
  }

  runs.join(", ")
}

test "unrelated requests run in the order of their deadlines" {
  expect condense([]) == ""
  expect condense([("/bolt/a", 9), ("/bolt/ab", 2), ("/bolt/a/", 5)])
    == "/bolt/ab by 2 for 1, /bolt/a/ by 5 for 1, /bolt/a by 9 for 1"
}

test "a repeated request is merged, and keeps the earlier deadline" {
  expect condense([("/bolt/a", 3), ("/bolt/a", 9)]) == "/bolt/a by 3 for 2"
  expect condense([("/bolt/a", 9), ("/bolt/a", 3)]) == "/bolt/a by 3 for 2"
}

test "a folder absorbs what's in it, whichever came first" {
  expect condense([("/bolt/a/b/c", 4), ("/bolt/a/", 9), ("/bolt/z", 3), ("/bolt/a/d", 2)])
    == "/bolt/a/ by 2 for 3, /bolt/z by 3 for 1"
}

test "a folder doesn't absorb its neighbors in the alphabet" {
  expect condense([("/bolt/a.b", 1), ("/bolt/a0", 2), ("/bolt/a/", 3), ("/bolt/a/~", 4)])
    == "/bolt/a.b by 1 for 1, /bolt/a0 by 2 for 1, /bolt/a/ by 3 for 2"
}
