// The caller keeps its accounts in other saved data too.
part of main

data Ledger { accounts: List<Account> }
Ledger is Bytes { is_saved = true }

fn keep_other_data() {
  _ = bytes.try_decode<Ledger>(bytes.encode(Ledger { accounts: [] }))
}
