// What makes a key savable: its type names its kind, and it reads back as itself.
import bytes { Anywhere, Bytes }

// Names a kind of key, so that a snapshot of one kind is never loaded as another.
pub trait KeyKind { const kind: Str }

Text is KeyKind { kind = "Text" }
Int is KeyKind { kind = "Int" }
i8 is KeyKind { kind = "i8" }
i16 is KeyKind { kind = "i16" }
i32 is KeyKind { kind = "i32" }
i128 is KeyKind { kind = "i128" }
u8 is KeyKind { kind = "u8" }
u16 is KeyKind { kind = "u16" }
u32 is KeyKind { kind = "u32" }
u64 is KeyKind { kind = "u64" }

// Whether a key comes back from its bytes as itself. Checking takes time, so it's skipped for the
// types that always do.
pub fn reads_back<K: Key + Copy + Owned + Bytes<Anywhere>>(key: K) -> Bool {
  claim if bytes.is_lossless<K>() { result }

  is_text_or_whole_number<K> or bytes.try_decode<K>(bytes.encode(key)) == key
}

// This goes by how the type is written, and not by its kind, since a refined Text has Text's kind
// even if it writes itself in lower case.
const is_text_or_whole_number<K: Bytes<Anywhere>>: Bool = {
  layout = bytes.layout<K, Anywhere>
  var written = layout.root
  while written is :named(at) and layout.types[at].laid is :wrapper(inner, _, _) { written = inner }
  match written {
    :text | :int | :uint | :within(_, _) => true
    // std lays out an i128 as a named type with a stand-in, just as it does a caller's lossy key.
    // So only its name shows that it's a whole number.
    :named(at) => layout.types[at].full_name == "i128"
    else => false
  }
}
