// What README.md says to do after account_unrecorded.stet. The key has a new type, and the ledger
// keeps the old one. It prints the shop in each snapshot that it's given.
import codec
import local/groups { Groups }

part account, other_data

data AccountKey { shop: Int, name: Text }
AccountKey is Bytes { is_saved = true }
AccountKey is KeyKind { kind = "shop account" }

fn main() {
  keep_other_data()
  for hex in Env.args() {
    loaded = Groups<AccountKey>.load(codec.from_hex(hex) else panic("it's hex"), run: 2)
    Console.print("{loaded.groups()[0].oldest().shop}")
  }
}
