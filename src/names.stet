// The names of requests and runs. Each is the random id of the launch that gave out its number, and
// then that number. A state folder's numbers go on rising, but a backup can take them back, and
// then only the id tells two uses of a number apart.
import ./jobs { Number }

// One start of the daemon.
pub data Launch { id: Text, first_number: Number }

// `first` is the id for every number before those of the later launches, which are in order.
pub data Names { first: Text, later: List<Launch> = [] }

pub fn Names.launch_of(self, number: Number) -> Str {
  @later.last_where(launch => launch.first_number <= number)?.id else @first
}

pub fn Names.name(self, number: Number) -> Text {
  // A caller can read the number back, so no two numbers share a name.
  spec launch = @launch_of(number)
  claim result.starts_with(launch) and result[launch.size] == '-'
  claim result[launch.size + 1..].to_int() == number

  "{@launch_of(number)}-{number}"
}

// Returns the number that has exactly this name.
pub fn Names.number_named(self, text: Str) -> Number? {
  claim if result is some(number) { @name(number) == text }

  number = try (try text.cut('-').1).to_int()
  if @name(number) == text { number } else { none }
}

// Adds a launch, and forgets those that gave out no number from `oldest_in_use` on.
pub fn Names.relaunch(edit self, take launch: Launch, oldest_in_use: Number) {
  // What the folder holds keeps its name, and nothing newer has an earlier launch's.
  claim every number: Number {
    if number >= (old launch).first_number {
      @launch_of(number) == (old launch).id
    } else if number >= oldest_in_use {
      @launch_of(number) == (old self).launch_of(number)
    }
  }

  if @later.find_last_where(each => each.first_number <= oldest_in_use) is some(at) {
    @first = @later[at].id
    @later.remove_range(0, at + 1)
  }

  if @later.last()?.first_number == launch.first_number { _ = @later.pop() }
  @later.push(launch)
}

test "a number has only one name" {
  names = Names { first: "ab", later: [Launch { id: "cd", first_number: 18 }] }
  expect names.number_named("ab-17") == 17 and names.number_named("cd-18") == 18
  for text in ["ab-017", "ab-+17", "ab-17 ", "AB-17", "cd-17", "ab-18", "ab-", "17", ""] {
    expect names.number_named(text) is none
  }
}

type Count = Int where 0 <= it <= 3

test "restarts keep the names in use, and only their launches" (restarts: List<(Count, Count)>) {
  var names = Names { first: "0" }, given = List<Text>(), oldest = 0
  for at, (used, forgotten) in restarts {
    for _ in 0..used { given.push("{at}-{given.size}") }
    oldest = min(oldest + forgotten, given.size)
    names.relaunch(Launch { id: "{at + 1}", first_number: given.size }, oldest)
    for number in oldest..given.size { expect names.name(number) == given[number] }
    expect names.name(given.size) == "{at + 1}-{given.size}"
    expect names.later.size <= given.size - oldest + 1
  }
}
