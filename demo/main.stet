// A shop merges the accounts that seem to be one customer's, and corrects them one at a time.
import groups { Groups, Handle }

fn show(event: Str, customers: Groups<Text>, customer: Handle) {
  if customers.group(customer) is some(group) {
    accounts = group.members().join(", ")
    Console.print("{event}: {accounts} ({group.size()} in all, first seen as {group.oldest()})")
  } else {
    Console.print("{event}: this customer is gone")
  }
}

fn main() {
  var customers = Groups<Text>.new()
  for account in ["ann@home", "ann@work", "a.lee@post", "al@home"] { customers.add(account) }

  // An order remembers its customer by a handle, which outlasts any one account.
  buyer = customers.handle_of("ann@work")
  show("Ordered", customers, buyer)

  customers.merge("ann@home", "ann@work")
  customers.merge("ann@work", "a.lee@post")
  customers.merge("a.lee@post", "al@home")
  show("Merged", customers, buyer)

  // Al turns out to be someone else, and A. Lee is Al.
  customers.split_off("al@home")
  customers.move("a.lee@post", to: "al@home")
  show("Corrected", customers, buyer)

  customers.remove("ann@work")
  show("Closed one account", customers, buyer)

  customers.remove("ann@home")
  show("Closed the other", customers, buyer)
}
