// Three versions of one kind of key, side by side. test/upgrades.sh builds such versions in turn.
import bytes { Bytes }
import groups { KeyKind }

pub data AccountV1 { shop: Int, name: Text }
pub AccountV1 is Bytes { is_saved = true }
pub AccountV1 is KeyKind { kind = "shop account" }

pub data AccountV2 { shop: Int, name: Text }
pub AccountV2 is KeyKind { kind = "shop account" }

pub AccountV2 is Bytes {
  is_saved = true
  version = 2
  fn upgrade(take old: AccountV1) -> AccountV2 {
    AccountV2 { shop: old.shop +% 100, name: old.name }
  }
}

pub data AccountV3 { shop: Int, name: Text }
pub AccountV3 is KeyKind { kind = "shop account" }

pub AccountV3 is Bytes {
  is_saved = true
  version = 3
  fn upgrade(take old: AccountV2) -> AccountV3 {
    AccountV3 { shop: old.shop +% 1000, name: old.name }
  }
}
