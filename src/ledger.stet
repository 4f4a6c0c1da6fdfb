// The nodes that have been explored but not yet paid for, in the order of a depth-first search.
//
// It's a linked list, since a node's children are explored after its later siblings. A gap is an
// entry that holds the place of the branches that a node has yet to take.

// No vocabulary through this node, which chooses `call`, has more than `bound` calls.
pub data Entry { call: u32, depth: u32, bound: u32, candidates: u32 }

const gap_mark = u32.max_value()
const end = u32.max_value()

pub inline fn Entry.is_gap(self) -> Bool { @candidates == gap_mark }

data Link { entry: Entry, next: u32 }

// `unused` starts a second list, of the links that can be used again.
pub type Ledger { links: List<Link>, head: u32, unused: u32 }

// The root's entry is number 0.
pub fn Ledger.new(root: Entry) -> Ledger {
  Ledger { links: [Link { entry: root, next: end }], head: 0, unused: end }
}

pub fn Ledger.reserve(edit self, entries: Size) { @links.reserve(entries) }

pub inline fn Ledger.at(self, number: u32) -> edit Entry { @links[number].entry }

pub inline fn Ledger.first(self) -> Entry? {
  if @head == end { none } else { @links[@head].entry }
}

pub inline fn Ledger.remove_first(edit self) {
  edit link = @links[@head]
  (@head, link.next, @unused) = (link.next, @unused, @head)
}

// Returns the new entry's number.
pub inline fn Ledger.add_gap_after(edit self, before: u32, depth: u32) -> u32 {
  gap = Link {
    entry: Entry { call: 0, depth, bound: 0, candidates: gap_mark },
    next: @links[before].next,
  }

  var number = @unused
  if number == end {
    number = u32(@links.size)
    @links.push(gap)
  } else {
    @unused = @links[number].next
    @links[number] = gap
  }

  @links[before].next = number
  number
}

test "entries come out in order, and their links are used again" {
  var ledger = Ledger.new(Entry { call: 0, depth: 0, bound: 9, candidates: 9 })
  _ = ledger.add_gap_after(0, 1)
  second = ledger.add_gap_after(0, 2)
  ledger.remove_first()
  expect ledger.add_gap_after(second, 3) == 0

  var depths = List<u32>()
  while ledger.first() is some(entry) {
    depths.push(entry.depth)
    ledger.remove_first()
  }

  expect depths == [2, 3, 1]
}
