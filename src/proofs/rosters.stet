// What's true of the rosters between calls, and the lemmas that their proofs use.
part of rosters

// Siblings' places increase along their list, which is what rules out a cycle.
spec data Place { number: Int }

// Each roster is one heap, and `tops` has its top.
pub spec fn Rosters.is_valid(self) -> Bool {
  @is_sound()
    and (every root, top in @tops {
      if top is some(node) { @is_top(node) and @home(node) == root }
    })
    and every node, home in @homes {
      if home is some(root) and @is_top(node) { root < @tops.size and @tops[root] == node }
    }
}

// This much also holds while a roster is in several heaps.
pub spec fn Rosters.is_sound(self) -> Bool {
  @tops.size == @entries.size
    and @homes.size == @entries.size
    and @is_linked()
    and every node, entry in @entries {
      if entry.parent is some(parent) {
        @home(node) is not none and @home(parent) == @home(node) and @is_older(parent, node)
      }
    }
}

// Each node's list has all of its children, in the order of their places, and nothing else.
spec fn Rosters.is_linked(self) -> Bool {
  @places.size == @entries.size
    and @entries.size <= 1 << 32
    and (every node, entry in @entries {
      if entry.first_child is some(child) {
        @parent(child) == node and @entries[child].previous is none
      }
    })
    and (every node, entry in @entries {
      if entry.next is some(next) {
        entry.parent is not none
          and @parent(next) == entry.parent
          and @entries[next].previous == node
          and @places[node].number < @places[next].number
      }
    })
    and (every node, entry in @entries {
      if entry.previous is some(previous) {
        previous < @entries.size and @entries[previous].next == node
      }
    })
    and (every node, entry in @entries {
      if entry.parent is some(parent) {
        parent < @entries.size
          and @leads_to(@entries[parent].first_child, node)
          and (entry.previous is not none or @entries[parent].first_child == node)
      }
    })
    and every a in 0..@entries.size {
      every b in 0..@entries.size {
        if a != b
            and @entries[a].parent is not none
            and @entries[a].parent == @entries[b].parent
            and @places[a].number <= @places[b].number {
          @leads_to(@entries[a].next, b)
        }
      }
    }
}

pub spec fn Rosters.has_births_of(self, before: Rosters) -> Bool {
  @entries.size == before.entries.size
    and every node in 0..@entries.size { @entries[node].birth == before.entries[node].birth }
}

spec fn Rosters.is_relinked_from(self, before: Rosters) -> Bool {
  @has_births_of(before) and @homes == before.homes and @tops == before.tops
}

spec fn Rosters.parent(self, node: Int) -> Node? {
  if 0 <= node < @entries.size { @entries[node].parent } else { none }
}

spec fn Rosters.is_top(self, node: Int) -> Bool {
  @home(node) is not none and @parent(node) is none
}

spec fn Rosters.is_older(self, a: Int, b: Int) -> Bool {
  @born(a) < @born(b) or (@born(a) == @born(b) and a < b)
}

// Whether a walk along the siblings from `start` comes to this one.
spec fn Rosters.leads_to(self, start: Node?, sibling: Int) -> Bool {
  start is some(node)
    and node < @places.size
    and 0 <= sibling < @places.size
    and @places[node].number <= @places[sibling].number
}

spec fn Rosters.place_before(self, next: Node?) -> Place {
  Place {
    number: if next is some(node) and node < @places.size { @places[node].number - 1 } else { 0 },
  }
}

proof fn member_has_top(rosters: Rosters, root: Node, member: Node) {
  require rosters.is_valid(), rosters.home(member) == root
  decreases (rosters.born(member) - Int.min_value(), member)

  claim root < rosters.tops.size and rosters.tops[root] is not none

  if rosters.parent(member) is some(parent) { member_has_top(rosters, root, parent) }
}

proof fn top_is_oldest(rosters: Rosters, root: Node, top: Node, member: Node) {
  require rosters.is_valid(), rosters.home(member) == root
  require root < rosters.tops.size and rosters.tops[root] == top
  decreases (rosters.born(member) - Int.min_value(), member)

  claim top == member or rosters.is_older(top, member)

  if rosters.parent(member) is some(parent) { top_is_oldest(rosters, root, top, parent) }
}

proof fn descendants_cover_roster(rosters: Rosters, root: Node, found: [Node], member: Node) {
  require rosters.is_valid(), rosters.home(member) == root
  require root < rosters.tops.size and rosters.tops[root] is some(top) and found.has(top)
  require every node: Node {
    if rosters.parent(node) is some(parent) and found.has(parent) { found.has(node) }
  }

  decreases (rosters.born(member) - Int.min_value(), member)

  claim found.has(member)

  if rosters.parent(member) is some(parent) {
    descendants_cover_roster(rosters, root, found, parent)
  }
}

// So a loop that lists another node each time around has to end.
proof fn distinct_nodes_are_few(nodes: [Node]) {
  require nodes.all_distinct(node => node)

  claim nodes.size <= 1 << 32

  pigeonhole_in_range(nodes, node => Int(node), 0, 1 << 32)
}
