#!/bin/sh
# Takes a key that's declared as README.md shows through its later versions, in a caller's project.
# Only a new build of the caller shows what Stet refuses, and what it reads an old snapshot as.
. test/caller/setup.sh
options=$(sed -n 's/^Account is Bytes *{* *\([^}]*\)}*$/\1/p' "$package/README.md" | head -n 1)

# Declares the type $1 as the account's version $2, whose upgrade adds $3 to the shop. It wraps,
# since Stet refuses an upgrade that could overflow.
later_version() {
  cat <<END
data $1 { shop: Int, name: Text }
$1 is Bytes {
  $options
  version = $2
  fn upgrade(take old: AccountV$(($2 - 1))) -> $1 { $1 { shop: old.shop +% $3, name: old.name } }
}
END
}

first_version() {
  echo "data $1 { shop: Int, name: Text }"
  echo "$1 is Bytes { $options }"
}

# The program has version $1 of the account, and keeps it in a ledger too if $2 is "ledger". It
# prints a snapshot of shop 103, and then the shop in each snapshot that it's given.
write_program() {
  echo "import bytes { Bytes }"
  echo "import codec"
  echo "import local/groups { Groups, KeyKind }"
  case $1 in
    1) first_version Account ;;
    2) first_version AccountV1; later_version Account 2 100 ;;
    3) first_version AccountV1; later_version AccountV2 2 100; later_version Account 3 1000 ;;
  esac
  echo 'Account is KeyKind { kind = "shop account" }'
  if [ "$2" = ledger ]; then
    echo "data Ledger { accounts: List<Account> }"
    echo "Ledger is Bytes { is_saved = true }"
  fi

  echo "fn main() {"
  if [ "$2" = ledger ]; then
    echo "  _ = bytes.try_decode<Ledger>(bytes.encode(Ledger { accounts: [] }))"
  fi

  cat <<END
  var accounts = Groups<Account>.new(run: 1)
  accounts.add(Account { shop: 103, name: "ann" })
  var words = [codec.hex(accounts.save())].list()
  for hex in Env.args() {
    loaded = Groups<Account>.load(codec.from_hex(hex) else panic("it's hex"), run: 2)
    words.push("{loaded.groups()[0].oldest().shop}")
  }

  Console.print(words.join(" "))
}
END
}

# Releases each version from $1 on, and has it load what it and each earlier one saved.
go_through_versions() {
  rm -rf saved
  snapshots="" shops=""
  for version in $(seq "$1" 3); do
    write_program "$version" "$2" > src/main.stet
    case $version in 2) added=100 ;; 3) added=1000 ;; esac
    shops="$(for shop in $shops; do printf '%s ' $((shop + added)); done)103"
    snapshot=$(stet run src/main.stet) || return 1
    snapshots="$snapshots $snapshot"
    printed=$(stet run src/main.stet -- $snapshots) || return 1
    if [ "${printed#* }" != "$shops" ]; then
      echo "version $version loaded ${printed#* }, and not $shops"
      return 1
    fi

    if [ "$3" = accepted ]; then stet accept || return 1; fi
  done
}

status=0
for first in 1 2; do
  for other_data in none ledger; do
    for history in none accepted; do
      if ! go_through_versions $first $other_data $history; then
        echo "FAILED from version $first, with other data: $other_data, and history: $history"
        status=1
      fi
    done
  done
done

# README.md's own second version builds, and loads what the first saved.
rm -rf saved
write_program 1 none > src/main.stet
snapshot=$(stet run src/main.stet)
stet accept
{
  write_program 1 none | sed '/^data Account/d; /^Account is Bytes/d; s/{ shop: 103/{ region: "", shop: 103/'
  sed -n '/^data Account { region/,/^AccountV1 is Bytes/p' "$package/README.md"
} > src/main.stet
printed=$(stet run src/main.stet -- "$snapshot")
[ "${printed#* }" = 103 ]

# Stet refuses an upgrade that makes two saved keys equal.
write_program 2 none | sed 's/old.shop +% 100/old.shop \/ 2/' > src/main.stet
stet check 2>&1 | grep 'that differ could now be equal'

exit $status
