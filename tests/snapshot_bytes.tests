// What loading makes of damaged and forged bytes.
import bytes { Bytes }
import crc
import groups { Groups }
import ./helpers { sample }
import ./meters { bytes_held, with_own_heap }

test "a snapshot that's cut short, added to or asked for other keys is unreadable" {
  saved = sample().save()
  for size in 0..saved.size {
    expect Groups<Text>.load(saved[..size], run: 6) fails :unreadable
  }

  expect Groups<Text>.load(saved + [0], run: 6) fails :unreadable
  expect Groups<Int>.load(saved, run: 6) fails :unreadable
  expect Groups<Text>.load(saved, run: 6).key_count() == 4
}

test "a snapshot with any one byte changed is unreadable" {
  saved = sample().save()
  for at in 0..saved.size {
    for flip in 1..256 {
      var changed = copy saved
      changed[at] ^= u8(flip)
      expect Groups<Text>.load(changed, run: 6) fails :unreadable
    }
  }
}

// Gives any contents the right size and checksum, as a forger would.
fn sealed(contents: [u8], version: u32 = 1) -> List<u8> {
  var out = copy "GRPS".bytes
  out.put_be32(version)
  out.put_be64(u64(contents.size))
  out.extend(contents)
  out.put_be32(crc.crc32c(0, out))
  out
}

fn contents_of(saved: [u8]) -> [u8] { saved[16..saved.size - 4] }

test "an undamaged snapshot of another version says so, whatever it holds" {
  version: u32 = each(0, 2, u32.max_value())
  expect Groups<Text>.load(sealed("anything", version), run: 0) fails :unknown_version(version)
}

data Forgery { kind: Text = "Text", run: Int, keys: List<u8>, handles: Map<Text, u32> }
Forgery is Bytes

// Each key and each handle comes with its group's label.
fn forged(run: Int, keys: List<(Text, u32)>, handles: List<(Text, u32)>) -> List<u8> {
  sealed(bytes.encode(Forgery {
    run,
    keys: bytes.encode(Map.of_pairs(keys)),
    handles: Map.of_pairs(handles),
  }))
}

test "a forged handle is refused if it has no group, or could be issued again" {
  expect Groups<Text>.load(forged(3, [("ann", 0)], [("3:0", 0)]), run: 4).key_count() == 1
  expect Groups<Text>.load(forged(3, [("ann", 0)], [("3:0", 1)]), run: 4) fails :unreadable
  expect Groups<Text>.load(forged(3, [("ann", 0)], [("4:0", 0)]), run: 4) fails :unreadable
}

test "a forgery that names a key or a handle twice is refused" {
  (second, first) = each(("bob", "ann"), ("0:1", "0:0"))
  saved = forged(0, [("ann", 0), ("bob", 1)], [("0:0", 0), ("0:1", 1)])
  expect Groups<Text>.load(
    sealed(contents_of(saved).replace(second, first)),
    run: 1,
  ) fails :unreadable
}

test "huge labels and serial numbers take no room, and don't bring a limit nearer" {
  label = u32.max_value()
  saved = forged(Int.max_value() - 1, [("ann", label)], [("0:9223372036854775806", label)])
  with_own_heap(() => {
    start = bytes_held()
    var people = Groups<Text>.load(saved, run: Int.max_value())
    expect bytes_held() - start < 4000
    expect_sound(edit people)
  })
}

test "a forged count is refused before room is made for it" {
  // An empty Map, and the start of one that says it has about two billion entries.
  empty: List<u8> = [0x60]
  huge: List<u8> = [0x7b, 0xfe, 0xff, 0xff, 0xff]
  (keys, handles) = each((huge, empty), (empty, huge))
  contents = bytes.encode(Forgery { run: 0, keys, handles: Map() })

  // The handles come before the keys.
  at = try contents.find_where(byte => byte == empty[0])
  saved = sealed(concat([contents[..at], handles, contents[at + 1..]]))
  with_own_heap(() => { expect Groups<Text>.load(saved, run: 1) fails :unreadable })
}

// Checks that the groups share out the keys, and that the collection can be used up.
fn expect_sound(edit people: Groups<Text>) {
  groups = people.groups().map(group => group.members())
  names = groups.flat_map(members => copy members)
  expect groups.size == people.group_count() and Set.of(names).size == people.key_count()
  expect names.size == people.key_count() and people.stored_nodes() == names.size
  for members in groups {
    expect people.group(people.handle_of(members[0]))?.members() == members
  }

  people.add("a newcomer")
  for name in names { people.merge("a newcomer", name) }
  expect people.group_of("a newcomer")?.members().last() == "a newcomer"
  for name in names + ["a newcomer"] { expect people.remove(name) }
  expect people.group_count() == 0 and people.old_handle_count() == 0
}

test "contents with any one byte forged are refused, or give a sound collection" {
  contents = copy contents_of(sample().save())
  at = each(0..contents.size)
  for flip in 0..256 {
    var changed = copy contents
    changed[at] ^= u8(flip)
    var people = Groups<Text>.load(sealed(changed), run: 1000) catch _ {
      expect flip != 0
      continue
    }

    expect_sound(edit people)
  }
}

test "contents with any run of bytes forged are refused, or give a sound collection" (
  at: u8,
  removed: u8,
  added: List<u8>,
) {
  contents = copy contents_of(sample().save())
  start = at % contents.size
  changed = concat([contents[..start], added, contents[min(start + removed, contents.size)..]])
  var people = Groups<Text>.load(sealed(changed), run: Int.max_value()) catch _ { return }
  expect_sound(edit people)
}
