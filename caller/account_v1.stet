part of main

import bytes { Bytes }
import local/groups { KeyKind }

data Account { shop: Int, name: Text }
Account is Bytes { is_saved = true }
Account is KeyKind { kind = "shop account" }
