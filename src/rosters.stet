// Each group's members, kept by age. A roster is named by its group's root in the forest.
//
// It's a pairing heap, with the oldest member on top. That joins two rosters in constant time, and
// takes out any member in amortized logarithmic time.
import ./forest { Node }

// When a key was added. A smaller number is older.
pub type Birth = Int

// A member's place in its heap. A parent is no younger than its children, which are in a doubly
// linked list.
type Entry {
  birth: Birth = 0,
  parent: Node? = none,
  first_child: Node? = none,
  previous: Node? = none,
  next: Node? = none,
}

// Both lists have an item for each of the forest's nodes, and only a root has a top.
pub type Rosters { entries: List<Entry>, tops: List<Node?> }

pub fn Rosters.new() -> Rosters { Rosters { entries: [], tops: [] } }

pub fn Rosters.birth(self, member: Node) -> Birth { @entries[member].birth }

pub fn Rosters.oldest(self, root: Node) -> Node { @tops[root] else panic("a group has members") }

// Returns a roster's members, in no particular order.
pub fn Rosters.members(self, root: Node) -> List<Node> {
  var found: List<Node> = [@oldest(root)], visited = 0
  while visited < found.size {
    var next = @entries[found[visited]].first_child
    while next is some(child) {
      found.push(child)
      next = @entries[child].next
    }

    visited += 1
  }

  found
}

// Starts a roster for a member that is its own root.
pub fn Rosters.add(edit self, member: Node, birth: Birth) {
  if member == @entries.size {
    @entries.push(Entry {})
    @tops.push(none)
  }

  @entries[member].birth = birth
  @tops[member] = member
}

// Moves all the members of the other root's roster to this root's.
pub fn Rosters.merge(edit self, root: Node, other: Node) {
  @tops[root] = @meld(@oldest(root), @oldest(other))
  @tops[other] = none
}

pub fn Rosters.remove(edit self, member: Node, root: Node) {
  heir = @meld_children(member)
  top = @oldest(root)
  if member == top {
    @tops[root] = heir
  } else {
    @detach(member)
    if heir is some(orphan) { @attach(orphan, top) }
  }
}

// Detaches a member's children, and returns the top of one heap that has them all. It's the two
// passes, in pairs and then backward, that give a pairing heap its time bound.
fn Rosters.meld_children(edit self, member: Node) -> Node? {
  var pairs = List<Node>()
  while @detach_first_child(member) is some(first) {
    second = @detach_first_child(member)
    pairs.push(if second is some(other) { @meld(first, other) } else { first })
  }

  var top = try pairs.pop()
  while pairs.pop() is some(pair) { top = @meld(pair, top) }
  top
}

// Joins the heaps with these two tops, and returns the older.
fn Rosters.meld(edit self, a: Node, b: Node) -> Node {
  (older, younger) = if @birth(a) <= @birth(b) { (a, b) } else { (b, a) }
  @attach(younger, older)
  older
}

fn Rosters.detach_first_child(edit self, member: Node) -> Node? {
  child = try @entries[member].first_child
  @detach(child)
  child
}

fn Rosters.attach(edit self, child: Node, parent: Node) {
  next = @entries[parent].first_child
  if next is some(sibling) { @entries[sibling].previous = child }
  @entries[child].parent = parent
  @entries[child].next = next
  @entries[parent].first_child = child
}

// Makes a child the top of its own heap.
fn Rosters.detach(edit self, child: Node) {
  Entry { parent, previous, next, .. } = @entries[child]
  if previous is some(sibling) {
    @entries[sibling].next = next
  } else {
    @entries[parent else panic("a child has a parent")].first_child = next
  }

  if next is some(sibling) { @entries[sibling].previous = previous }
  @entries[child] = Entry { ..@entries[child], parent: none, previous: none, next: none }
}
