// Prints the shop in each snapshot that it's given, whatever other fields the account has.
import codec
import local/groups { Groups }

part account

fn main() {
  for hex in Env.args() {
    loaded = Groups<Account>.load(codec.from_hex(hex) else panic("it's hex"), run: 2)
    Console.print("{loaded.groups()[0].oldest().shop}")
  }
}
