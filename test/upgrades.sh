#!/bin/sh
# Takes a key that's declared as README.md shows through its later versions, in a caller's project.
# Only a new build of the caller shows what Stet refuses, and what it reads an old snapshot as.
set -e
package=$PWD
options=$(sed -n 's/^Account is Bytes *{* *\([^}]*\)}*$/\1/p' README.md | head -n 1)
program=$(mktemp -d)
trap 'rm -rf "$program"' EXIT
cd "$program"
stet new . tool empty
stet add "$package" local/groups

# Declares the type $1 as the account's version $2, whose upgrade adds $3 to the shop.
later_version() {
  cat <<END
data $1 { shop: Int, name: Text }
$1 is Bytes {
  $options
  version = $2
  fn upgrade(take old: AccountV$(($2 - 1))) -> $1 { $1 { shop: old.shop + $3, name: old.name } }
}
END
}

first_version() {
  echo "data $1 { shop: Int, name: Text }"
  echo "$1 is Bytes { $options }"
}

# Writes a program that prints a snapshot of shop 103, and then the shop in each that it's given.
write_program() {
  echo "import bytes { Bytes }"
  echo "import codec"
  echo "import local/groups { Groups, KeyKind }"
  case $1 in
    2) first_version AccountV1; later_version Account 2 100 ;;
    3) first_version AccountV1; later_version AccountV2 2 100; later_version Account 3 1000 ;;
  esac
  cat <<END
Account is KeyKind { kind = "shop account" }
data Ledger { accounts: List<Account> }
Ledger is Bytes { is_saved = true }

fn main() {
  _ = bytes.try_decode<Ledger>(bytes.encode(Ledger { accounts: [] }))
  var accounts = Groups<Account>.new(run: 1)
  accounts.add(Account { shop: 103, name: "ann" })
  var words = [codec.hex(accounts.save())].list()
  for hex in Env.args() {
    loaded = Groups<Account>.load(codec.from_hex(hex) else panic("it's hex"), run: 2)
    words.push("{loaded.groups()[0].oldest().shop}")
  }

  Console.print(words.join(" "))
}
END
}

write_program 2 > src/main.stet
snapshot=$(stet run src/main.stet)
write_program 3 > src/main.stet
printed=$(stet run src/main.stet -- "$snapshot")
[ "${printed#* }" = 1103 ] || { echo "shop 103 was loaded as ${printed#* }, and not 1103"; exit 1; }
