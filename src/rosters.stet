// Each group's members, kept by age. A roster is named by its group's root in the forest.
//
// It's a pairing heap, with the oldest member on top. That joins two rosters in constant time, and
// takes out any member in amortized logarithmic time.
import ./forest { Node, merged }

part proofs/rosters

// When a key was added. A smaller number is older.
pub type Birth = Int

// A member's place in its heap. A parent is no younger than its children, which are in a doubly
// linked list.
type Entry {
  birth: Birth = 0,
  parent: Node? = none,
  first_child: Node? = none,
  previous: Node? = none,
  next: Node? = none,
}

// Both lists have an item for each of the forest's nodes, and only a root has a top.
pub type Rosters {
  entries: List<Entry> = [],
  tops: List<Node?> = [],
  homes: ProofOnly<List<Node?>> = proof_only([]),
  places: ProofOnly<List<Place>> = proof_only([]),
}

// The roster that a node is on, if it's a member.
pub spec fn Rosters.home(self, node: Int) -> Node? {
  if 0 <= node < @homes.size { @homes[node] } else { none }
}

pub spec fn Rosters.born(self, node: Int) -> Int {
  if 0 <= node < @entries.size { @entries[node].birth } else { 0 }
}

// The birth of a roster's oldest member.
pub spec fn Rosters.first_birth(self, root: Node) -> Int {
  if root < @tops.size and @tops[root] is some(top) { @born(top) } else { 0 }
}

pub spec fn Rosters.has_members(self, root: Node) -> Bool {
  any node: Node { @home(node) == root }
}

pub spec fn Rosters.capacity(self) -> Int { @entries.size }

pub fn Rosters.new() -> Rosters {
  claim result.is_valid() and result.capacity() == 0
  claim every node: Node { result.home(node) is none }

  Rosters {}
}

pub fn Rosters.birth(self, member: Node) -> Birth { @entries[member].birth }

pub fn Rosters.oldest(self, root: Node) -> Node {
  proved require @is_valid() and @has_members(root)
  claim @home(result) == root and @born(result) == @first_birth(root)
  claim every node: Node {
    if @home(node) == root { @born(result) <= @born(node) }
  }

  top = @top(root)
  prove every node: Node {
    if @home(node) == root { @born(top) <= @born(node) }
  } by {
    top_is_oldest(self, root, top, node)
  }

  top
}

// Returns a roster's members, in no particular order.
pub fn Rosters.members(self, root: Node) -> List<Node> {
  proved require @is_valid() and @has_members(root)
  claim every node: Node { result.has(node) == (@home(node) == root) }
  claim result.all_distinct(node => node)

  var found: List<Node> = [@top(root)], visited = 0
  while visited < found.size {
    // The list is also the search's queue. It has the top, and the visited members' children.
    invariant 0 <= visited <= found.size and found.all_distinct(node => node)
    invariant every node: Node {
      found.has(node)
        == (@tops[root] == node or (@parent(node) is some(parent) and found[..visited].has(parent)))
    }

    decreases (1 << 32) - visited

    proof distinct_nodes_are_few(found)

    @list_children(found[visited], edit found)
    visited += 1
  }

  prove every node: Node {
    if @home(node) == root { found.has(node) }
  } by {
    descendants_cover_roster(self, root, found, node)
  }

  found
}

fn Rosters.list_children(self, parent: Node, edit found: List<Node>) {
  proved require @is_linked() and parent < @entries.size and found.all_distinct(node => node)
  proved require every node in found { @parent(node) != parent }
  claim (old found).is_prefix_of(found) and found.all_distinct(node => node)
  claim every node: Node {
    found.has(node) == ((old found).has(node) or @parent(node) == parent)
  }

  var next = @entries[parent].first_child
  while next is some(child) {
    invariant if next is some(sibling) { @parent(sibling) == parent }
    invariant every node: Node {
      found.has(node)
        == ((old found).has(node) or (@parent(node) == parent and not @leads_to(next, node)))
    }

    decreases (1 << 32) - found.size

    proof distinct_nodes_are_few(found)

    found.push(child)
    next = @entries[child].next
  }
}

// Starts a roster for a member that is its own root.
pub fn Rosters.add(edit self, member: Node, birth: Birth) {
  proved require @is_valid() and @home(member) is none
  proved require every node: Node { @home(node) != member }
  claim @is_valid() and @capacity() == max((old self).capacity(), member + 1)
  claim @home(member) == member and @born(member) == birth
  claim every node: Node { node == member or @home(node) == (old self).home(node) }
  claim every node: Node { node == member or @born(node) == (old self).born(node) }

  if member == @entries.size {
    @entries.push(Entry {})
    @tops.push(none)
    @homes = proof_only(@homes + [none])
    @places = proof_only(@places + [Place { number: 0 }])
  }

  @entries[member].birth = birth
  @tops[member] = member
  @homes = proof_only(@homes.with_item_at(member, member))
}

// Moves all the members of the other root's roster to this root's.
pub fn Rosters.merge(edit self, root: Node, other: Node) {
  proved require @is_valid() and root != other and @has_members(root) and @has_members(other)
  claim @is_valid() and @has_births_of(old self)
  claim every node: Node {
    @home(node) == merged((old self).home(node), root, other, root)
  }

  (top, other_top) = (@top(root), @top(other))
  @homes = proof_only(@homes.map(home => merged(home, root, other, root)))
  @tops[root] = @meld(top, other_top)
  @tops[other] = none
}

pub fn Rosters.remove(edit self, member: Node, root: Node) {
  proved require @is_valid() and @home(member) == root
  claim @is_valid() and @has_births_of(old self)
  claim @home(member) is none
  claim every node: Node { node == member or @home(node) == (old self).home(node) }

  top = @top(root)
  proof top_is_oldest(self, root, top, member)
  heir = @meld_children(member)
  if member == top {
    @tops[root] = heir
  } else {
    @detach(member)
    if heir is some(orphan) { @attach(orphan, top) }
  }

  // The member is now linked to nothing. Saying so keeps the proof quick.
  prove @parent(member) is none and every node: Node { @parent(node) != member }
  @homes = proof_only(@homes.with_item_at(member, none))
}

fn Rosters.top(self, root: Node) -> Node {
  proved require @is_valid() and @has_members(root)
  claim @is_top(result) and @home(result) == root

  prove every node: Node {
    if @home(node) == root { root < @tops.size and @tops[root] is not none }
  } by {
    member_has_top(self, root, node)
  }

  @tops[root] else panic("a group has members")
}

// Detaches a member's children, and returns the top of one heap that has them all. It's the two
// passes, in pairs and then backward, that give a pairing heap its time bound.
fn Rosters.meld_children(edit self, member: Node) -> Node? {
  proved require @is_sound() and @home(member) is not none
  claim @is_sound() and @is_relinked_from(old self)
  claim every node: Node { @parent(node) != member }
  claim every node: Node { @is_top(node) == ((old self).is_top(node) or result == node) }
  claim if result is some(heir) { (old self).parent(heir) == member }

  var pairs = List<Node>()
  while @detach_first_child(member) is some(first) {
    invariant every node: Node {
      if @parent(node) == member { (old self).parent(node) == member }
    }

    invariant every node: Node {
      @is_top(node) == ((old self).is_top(node) or pairs.has(node))
    }

    invariant pairs.all_distinct(node => node)
      and every node in pairs { (old self).parent(node) == member }
    decreases (1 << 32) - pairs.size

    proof distinct_nodes_are_few(pairs)
    second = @detach_first_child(member)
    pairs.push(if second is some(other) { @meld(first, other) } else { first })
  }

  var top = try pairs.pop()
  while pairs.pop() is some(pair) {
    invariant every node: Node {
      @is_top(node) == ((old self).is_top(node) or pairs.has(node) or node == top)
    }

    // Each heap that's left to meld is listed once, under one of the member's former children.
    invariant pairs.all_distinct(node => node)
      and every node in pairs { (old self).parent(node) == member }
    invariant (old self).parent(top) == member and not pairs.has(top)

    top = @meld(pair, top)
  }

  top
}

// Joins the heaps with these two tops, and returns the older.
fn Rosters.meld(edit self, a: Node, b: Node) -> Node {
  proved require @is_sound() and a != b and @is_top(a) and @is_top(b) and @home(a) == @home(b)
  claim @is_sound() and @is_relinked_from(old self)
  claim result == a or result == b
  claim every node: Node {
    @parent(node)
      == if (node == a or node == b) and node != result {
        some(result)
      } else {
        (old self).parent(node)
      }
  }

  (older, younger) = if (@birth(a), a) < (@birth(b), b) { (a, b) } else { (b, a) }
  @attach(younger, older)
  older
}

fn Rosters.detach_first_child(edit self, member: Node) -> Node? {
  proved require @is_sound() and @home(member) is not none
  claim @is_sound() and @is_relinked_from(old self)
  claim if result is some(child) {
    (old self).parent(child) == member
  } else {
    every node: Node { @parent(node) != member }
  }

  claim every node: Node {
    @parent(node) == if result == node { none } else { (old self).parent(node) }
  }

  child = try @entries[member].first_child
  @detach(child)
  child
}

fn Rosters.attach(edit self, child: Node, parent: Node) {
  proved require @is_sound()
    and @is_top(child)
    and @home(child) == @home(parent)
    and @is_older(parent, child)
  claim @is_sound() and @is_relinked_from(old self)
  claim @parent(child) == parent
  claim every node: Node { node == child or @parent(node) == (old self).parent(node) }

  next = @entries[parent].first_child
  if next is some(sibling) { @entries[sibling].previous = child }
  @entries[child].parent = parent
  @entries[child].next = next
  @entries[parent].first_child = child
  @places = proof_only(@places.with_item_at(child, @place_before(next)))
}

// Makes a child the top of its own heap.
fn Rosters.detach(edit self, child: Node) {
  proved require @is_sound() and @parent(child) is not none
  claim @is_sound() and @is_relinked_from(old self)
  claim @parent(child) is none
  claim every node: Node { node == child or @parent(node) == (old self).parent(node) }

  Entry { parent, previous, next, .. } = @entries[child]
  if previous is some(sibling) {
    @entries[sibling].next = next
  } else {
    @entries[parent else panic("a child has a parent")].first_child = next
  }

  if next is some(sibling) { @entries[sibling].previous = previous }
  @entries[child] = Entry { ..@entries[child], parent: none, previous: none, next: none }
}
