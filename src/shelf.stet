// Records that are dropped in the order that they were added. They're packed into large pages, so
// dropping them frees their memory for any use. A block for each would leave gaps between other
// values of its size, which count as used for as long as those live.
must only panic explicitly

import sorted { SortedMap }

const page_bytes = 64 << 10

pub data Place { page: Int, start: Size, end: Size }

pub type Shelf { pages: SortedMap<Int, List<u8>> = SortedMap.new(), last_page: Int = 0 }
  claim @pages.is_valid()
  claim every entry in @pages.entries() { entry.key <= @last_page }

pub fn Shelf.new() -> Shelf { Shelf {} }

pub fn Shelf.get(self, place: Place) -> [u8]? {
  (try @pages.get(place.page)).slice(place.start, place.end)
}

// Whether no later record can go there.
pub spec fn Shelf.is_used(self, place: Place) -> Bool {
  place.page < @last_page
    or (place.page == @last_page
      and if @pages.get(@last_page) is some(page) { place.end <= page.size } else { true })
}

pub fn Shelf.add(edit self, record: [u8]) -> Place {
  claim @get(result) == record and @is_used(result)
  claim every place: Place {
    if (old self).is_used(place) { @is_used(place) and @get(place) == (old self).get(place) }
  }

  if @pages.get(@last_page) is not some(last) or last.size + record.size > page_bytes {
    @last_page = @last_page.checked_add(1) else panic("no daemon lives that long")
    var fresh = List<u8>()
    fresh.reserve(page_bytes)
    _ = @pages.put(@last_page, fresh)
  }

  edit page = @pages.get(@last_page) else panic("it was just added")
  start = page.size
  page.extend(record)
  Place { page: @last_page, start, end: page.size }
}

// Drops the oldest record. Its page goes once that has no later one.
pub fn Shelf.drop_oldest(edit self, oldest: Place) {
  claim every place: Place {
    if @get(place) is some(record) { (old self).get(place) == record }
  }

  claim every place: Place {
    if (old self).is_used(place) { @is_used(place) }
  }

  if @pages.get(oldest.page)?.size == oldest.end { _ = @pages.remove(oldest.page) }
}

type Step = add(size: u16) | drop_oldest

test "a record stays until it's dropped, and then its page goes" (steps: List<Step>) {
  var shelf = Shelf(), kept = Deque<(Place, List<u8>)>()
  for at, step in steps {
    match step {
      :add(size) => {
        record = List.filled(Int(size) + 1, u8.wrap(at))
        kept.push_back((shelf.add(record), record))
      }
      :drop_oldest => if kept.pop_front() is some((place, _)) { shelf.drop_oldest(place) }
    }
  }

  for (place, record) in kept { expect shelf.get(place) == record }
  expect shelf.pages.size == Set.of(kept.map(((place, _)) => place.page)).size
}
