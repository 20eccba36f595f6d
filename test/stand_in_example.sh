#!/bin/sh
# Callers copy README.md's stand-in example, so this runs its code on other orders and customers.
set -eu
mkdir -p tmp
trap 'rm -f tmp/stand_in_example.stet tmp/stand_in_example.tests' EXIT

# Takes the block that gives a stand-in, and turns the two lists in its `main` into parameters.
awk '
  /^```/ { if (block ~ /^import.*stand_in:/) printf "%s", block; block = ""; next }
  { block = block $0 "\n" }
' README.md | sed \
  -e 's|^import local/quarantine|import quarantine|' \
  -e 's|^fn main()|fn example(given_orders: [Order], given_customers: [Text])|' \
  -e 's|= \[Order {.*\]$|= given_orders|' \
  -e 's|\["[^"]*", "walk-in"\]|given_customers|' \
  > tmp/stand_in_example.stet

cat > tmp/stand_in_example.tests <<'END'
import system { FakeStdout }

fn printed(orders: [Order], customers: [Text]) -> List<Text> {
  var stdout = FakeStdout.new()
  with Console = edit stdout { example(orders, customers) }
  stdout.out.utf8_lossy().lines().map(line => "{line}")
}

fn numbered_orders() -> List<Order> {
  [
    Order { id: "1", customer: "7" },
    Order { id: "2", customer: "1" },
    Order { id: "7", customer: "7" },
  ]
}

test "an order may have the same number as a customer" {
  expect printed(numbered_orders(), ["7", "walk-in"]) == [
    `import Order { id: "1", customer: "7" }`,
    `import Order { id: "2", customer: "walk-in" }`,
    `import Order { id: "7", customer: "7" }`,
    `order 2 was meant for customer("1")`,
  ]
}

test "without walk-in, the order is held back and the example says why" {
  expect printed(numbered_orders(), ["7"]) == [
    `import Order { id: "1", customer: "7" }`,
    `import Order { id: "7", customer: "7" }`,
    `order 2 requires customer("1") as its customer, which doesn't exist`,
  ]
}

const ids: List<Text> = ["1", "2", "walk-in"]

fn any_order() -> Order { Order { id: each(ids), customer: each(ids) } }

test "whatever the ids, an order is imported for a customer who exists, or else is explained" {
  orders = List.filled_by(each(1..=3), _ => any_order())
  customers = ids.filter(_ => each(false, true))

  var imports = List<Text>(), imported = Set<Text>(), held = List<Text>()
  for order in orders {
    customer = if customers.has(order.customer) { order.customer } else { "walk-in" }
    if customers.has(customer) and not imported.has(order.id) {
      imported.add(order.id)
      imports.push("import {Order { ..order, customer }}")
    } else {
      held.push(order.id)
    }
  }

  lines = printed(orders, customers)
  expect lines.filter(line => line.starts_with("import ")) == imports

  reasons = lines.filter(line => not line.starts_with("import ") and not line.contains("meant for"))
  expect reasons.size == held.size
  for at, id in held { expect reasons[at].starts_with("order {id} ") }
}
END

stet test tmp/stand_in_example.stet
