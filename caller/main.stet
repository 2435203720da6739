// With no arguments, prints a snapshot of shop 103. Otherwise prints the shop in each snapshot that
// it's given. A script chooses its two parts.
import codec
import local/groups { Groups }

part account, other_data

fn main() {
  keep_other_data()
  if Env.args().is_empty() {
    var accounts = Groups<Account>.new(run: 1)
    accounts.add(Account { shop: 103, name: "ann" })
    Console.print(codec.hex(accounts.save()))
  }

  for hex in Env.args() {
    loaded = Groups<Account>.load(codec.from_hex(hex) else panic("it's hex"), run: 2)
    Console.print("{loaded.groups()[0].oldest().shop}")
  }
}
