// This file is only here for its proofs. Nothing calls its functions, and users can't import it.
import bytes { Anywhere, Bytes }
import ./groups { Groups, Handle, KeyKind }
import ./src/limits { new_node, next_rank, next_serial }

// Each limit is as far off as README.md promises.
pub fn stay_within_limits(count: Size, serial: Int, rank: u8) {
  require count + 1 < 1 << 32, serial < Int.max_value(), rank < 255
  claim never panics

  _ = (new_node(count), next_serial(serial), next_rank(rank))
}

// A call is only proved for the types of key that some code gives it.
pub fn use_int_and_text_keys(number: Int, name: Text) {
  make_every_call(number)
  make_every_call(name)
}

// What was saved always loads under a greater run number, and then answers as it did.
fn restart<K: Key + Copy + Owned + KeyKind + Bytes<Anywhere>>(
  before: Groups<K>,
  run: Int,
) -> Groups<K> {
  claim fails == (run <= before.run())
  claim if succeeds {
    result.is_reload_of(before) and result.is_freshly_loaded(run)
  }

  Groups<K>.load(before.save(), run)
}

// If saving succeeds, there's a run number under which the snapshot loads.
fn can_be_restarted<K: Key + Copy + Owned + KeyKind + Bytes<Anywhere>>(before: Groups<K>) -> Bool {
  claim if succeeds { result }

  saved = before.save()
  _ = Groups<K>.load(saved, run: Int.max_value()) catch _ { return false }
  true
}

fn make_every_call<K: Key + Copy + Owned + KeyKind + Bytes<Anywhere>>(key: K) {
  var keys = Groups<K>.new()
  keys.add(key)
  keys.merge(key, key)
  keys.move(key, to: key)
  keys.split_off(key)
  _ = (keys.has(key), keys.are_together(key, key), keys.key_count(), keys.stored_nodes())
  _ = (keys.groups(), keys.group_count(), keys.old_handle_count())

  group = keys.group_of(key)
  _ = (group?.size(), group?.oldest(), group?.members(), group?.vacant_nodes())

  handle = keys.handle_of(key)
  _ = (keys.group(handle), keys.current_handle(handle), Handle.read("{handle}"))
  keys.forget_handle(handle)
  keys.forget_old_handles()
  keys.remove(key)
  keys.clear()
  _ = (restart(keys, run: 1), can_be_restarted(keys))
}
