// Keeps track of which part has the most room, without looking at them all each time.

// A part is queued again when its room changes, and the stale entry is dropped when it surfaces.
pub type Roomiest { queue: Heap<Entry> }

data Entry { room: Int, part: Int }

fn comes_first(a: Entry, b: Entry) -> Bool { (a.room, b.part) > (b.room, a.part) }

pub fn Roomiest.new(rooms: [Int]) -> Roomiest {
  entries = List.filled_by(rooms.size, part => Entry { room: rooms[part], part })
  Roomiest { queue: Heap.of(entries, comes_first) }
}

// This has to follow every change to a part's room.
pub fn Roomiest.update(edit self, rooms: [Int], part: Int) {
  @queue.push(Entry { room: rooms[part], part }, comes_first)
}

pub fn Roomiest.find(edit self, rooms: [Int]) -> Int {
  claim 0 <= result < rooms.size

  loop {
    entry = @queue.peek() else panic("every part has a current entry")
    if entry.room == rooms[entry.part] { return entry.part }
    @queue.pop(comes_first)
  }
}
