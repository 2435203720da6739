import bytes { Bytes }
import groups { Groups, KeyKind }
import ./accounts { AccountV2, AccountV3 }

fn account(shop: Int) -> AccountV2 { AccountV2 { shop, name: "ann" } }

test "upgraded keys keep their groups, ages and handles" {
  var accounts = Groups<AccountV2>.new(run: 1)
  for shop in 1..=3 { accounts.add(account(shop)) }
  handles = [accounts.handle_of(account(1)), accounts.handle_of(account(3))]
  accounts.merge(account(3), account(1))

  loaded = Groups<AccountV3>.load(accounts.save(), run: 2)
  expect loaded.groups().map(group => group.members().map(key => key.shop))
    == [[1001, 1003].list(), [1002]]
  expect handles.all(handle => loaded.group(handle)?.oldest().shop == 1001)
  expect loaded.old_handle_count() == 1
}

type PairV2 = distinct (AccountV2, Int)
PairV2 is Bytes { is_saved = true }
PairV2 is KeyKind { kind = "pair" }

type PairV3 = distinct (AccountV3, Int)
PairV3 is Bytes { is_saved = true }
PairV3 is KeyKind { kind = "pair" }

test "a record inside a key is upgraded once" {
  var pairs = Groups<PairV2>.new(run: 1)
  pairs.add(PairV2((account(103), 7)))
  loaded = Groups<PairV3>.load(pairs.save(), run: 2)
  expect loaded.has(PairV3((AccountV3 { shop: 1103, name: "ann" }, 7)))
}

type OrderV1 = distinct Int
OrderV1 is Bytes { is_saved = true }
OrderV1 is KeyKind { kind = "order" }

data OrderV2 { number: Int }
OrderV2 is KeyKind { kind = "order" }

OrderV2 is Bytes {
  is_saved = true
  version = 2
  fn upgrade(take old: OrderV1) -> OrderV2 { OrderV2 { number: Int(old) +% 100 } }
}

test "a distinct key can become a record" {
  var orders = Groups<OrderV1>.new(run: 1)
  orders.add(OrderV1(3))
  expect Groups<OrderV2>.load(orders.save(), run: 2).has(OrderV2 { number: 103 })
}
