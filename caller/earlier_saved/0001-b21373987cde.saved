// `stet accept` wrote this. Don't edit it (stet doc SCHEMAS).
stet 55
program src/main.stet

type ./from_deps/local_groups/src/snapshot.Contents in bytes by std/format.Coded<std/bytes.Format<std/bytes.Anywhere>>
  sum -	650b92fa03a1c3041fc7d7a043a2e131 read
  step 1 2b1e6476	-	90781e54040018e0	new

type ./src/main.Account in bytes by std/format.Coded<std/bytes.Format<std/bytes.Anywhere>>
  sum -	6a90ab2a5809a8f313edb75f8f9f2d00 read
  step 1 2b1e6476	-	575eb0cb74cb88c6	new

type std/prelude.Map<./src/main.Account,u32> in bytes by std/format.Coded<std/bytes.Format<std/bytes.Anywhere>>
  sum -	fbaae127a7a8b20c552381e3b1b1d86c read
  step 1 2b1e6476	-	e22e17651fa51232	new

copy from_deps/local_groups/src/handles.stet	Run
  pub type Run = Int

copy from_deps/local_groups/src/handles.stet	Count
  pub type Count = Int where it >= 0

copy from_deps/local_groups/src/handles.stet	Serial
  type Serial = Count where it < Int.max_value()

copy from_deps/local_groups/src/handles.stet	Handle
  pub type Handle { internal readonly run: Run, number: Serial }

copy from_deps/local_groups/src/handles.stet	Handle is Equal
  pub Handle is Equal

copy from_deps/local_groups/src/handles.stet	Handle is Shown, FromText
  pub Handle is Shown, FromText {
    fn text(self) -> Text { "{@run}:{@number}" }

    fn read(text: Str) -> Handle? {
      (run, number) = text.cut(':')
      handle = Handle { run: try run.to_int(), number: try Serial.of(try number?.to_int()) }

      if "{handle}" == text { handle } else { none }
    }
  }

copy from_deps/local_groups/src/key_map.stet	Label
  pub type Label = u32

copy from_deps/local_groups/src/snapshot.stet	import
  import bytes { Bytes }
  import ./handles { Handle, Run }
  import ./key_map { Label }

copy from_deps/local_groups/src/snapshot.stet	Contents
  data Contents is Bytes { kind: Text, run: Run, keys: List<u8>, handles: Map<Handle, Label> }

copy src/main.stet	import
  import bytes { Bytes }

copy src/main.stet	Account
  data Account { shop: Int, name: Text }

copy src/main.stet	Account is Bytes
  Account is Bytes { is_saved = true }
