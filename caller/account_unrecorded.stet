// This is account_v2.stet without `is_saved`, so a snapshot doesn't record the account's version.
part of main

import bytes { Bytes }
import local/groups { KeyKind }

data Account { shop: Int, name: Text }

Account is Bytes {
  version = 2
  fn upgrade(take old: AccountV1) -> Account { Account { shop: old.shop +% 100, name: old.name } }
}

Account is KeyKind { kind = "shop account" }

data AccountV1 { shop: Int, name: Text }
AccountV1 is Bytes
