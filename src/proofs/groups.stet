// The terms and the lemma that only the proofs inside groups.stet use.
part of groups

spec fn Groups.has_storage_of(self, before: Groups<K>) -> Bool {
  @stored_nodes() == before.stored_nodes() and @handles.serials_used == before.handles.serials_used
}

// Whether two roots name one group, once those at `keeper` and `absorbed` are joined.
spec fn is_joined(a: Node?, b: Node?, keeper: Node, absorbed: Node) -> Bool {
  a is not none and merged(a, keeper, absorbed, keeper) == merged(b, keeper, absorbed, keeper)
}

proof fn lone_member_is_alone<K: Key + Copy + Owned>(
  groups: Groups<K>,
  key: K,
  member: Node,
  root: Node,
) {
  require groups.directory.nodes.get(key) == member, groups.partition.home(member) == root

  claim groups.is_alone(key) == (groups.partition.forest.members_in(root) == 1)

  if groups.partition.forest.companion(member, root) is some(other) {
    prove groups.together(key, groups.directory.key(other))
  }
}
