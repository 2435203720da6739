// This is account_v2.stet with another upgrade, which adds 1000 to the shop.
part of main

import bytes { Bytes }
import local/groups { KeyKind }

data Account { shop: Int, name: Text }

Account is Bytes {
  is_saved = true
  version = 3
  fn upgrade(take old: AccountV2) -> Account { Account { shop: old.shop +% 1000, name: old.name } }
}

Account is KeyKind { kind = "shop account" }

data AccountV2 { shop: Int, name: Text }

AccountV2 is Bytes {
  is_saved = true
  version = 2
  fn upgrade(take old: AccountV1) -> AccountV2 {
    AccountV2 { shop: old.shop +% 100, name: old.name }
  }
}

data AccountV1 { shop: Int, name: Text }
AccountV1 is Bytes { is_saved = true }
