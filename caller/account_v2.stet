// The upgrade adds 100 to the shop. It wraps, since Stet refuses one that could overflow.
part of main

import bytes { Bytes }
import local/groups { KeyKind }

data Account { shop: Int, name: Text }

Account is Bytes {
  is_saved = true
  version = 2
  fn upgrade(take old: AccountV1) -> Account { Account { shop: old.shop +% 100, name: old.name } }
}

Account is KeyKind { kind = "shop account" }

data AccountV1 { shop: Int, name: Text }
AccountV1 is Bytes { is_saved = true }
