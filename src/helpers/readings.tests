// Reads a line into its orders, with no kitchen to follow them in.
import ../reading/clauses
import ../reading/orders { Order }
import ../reading/vocabulary { Verb }

pub fn order(line: Str) -> Order {
  [only] = clauses.parse(line) else panic("expected one order")
  only
}

pub fn verbs_in(line: Str) -> List<Verb> { clauses.parse(line).map(each => each.verb) }

// What a line asks for, whatever its words were. It's none if he refuses it.
pub fn sense(line: Str) -> List<Order>? {
  all = clauses.parse(line) catch _ { return none }
  all.map(each => Order { ..each, said: "" })
}
