// The caller saves its accounts in snapshots alone.
part of main

fn keep_other_data() {}
