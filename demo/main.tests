import system { FakeLog, FakeStdout }

test "the demo keeps Ann's loop and her one sound order, and explains the rest" {
  var stdout = FakeStdout.new()
  code = with Console = edit stdout, Log = FakeLog.new() { main() }
  expect code == 0
  expect stdout.out.utf8_lossy().lines() == [
    "Accepted:",
    `  customer(Customer { id: 1, name: "Ann", home: 1, referrer: none })`,
    `  address(Address { id: 1, customer: 1 })`,
    `  order(Order { id: 10, customer: 1 })`,
    `  item(Item { order: 10, product: "kettle" })`,
    `  item(Item { order: 10, product: "mug" })`,
    "Cleared:",
    "  the referrer on line 1",
    "Held back:",
    "  line 3 is invalid: the name is blank",
    "  line 4 requires line 3 as its customer, which is invalid: the name is blank",
    `  line 8 includes line 10, which requires product("kettel") as its product, which doesn't `
      + "exist",
    "  line 9 requires line 8 as its order, which includes line 10, which requires "
      + `product("kettel") as its product, which doesn't exist`,
    `  line 10 requires product("kettel") as its product, which doesn't exist`,
    "  line 11 requires line 3 as its customer, which is invalid: the name is blank",
    "  line 12 requires line 11 as its order, which requires line 3 as its customer, which is "
      + "invalid: the name is blank",
    "  line 13 has the key order(13), as line 15 does",
    "  line 14 requires line 13 as its order, which has the key order(13), as line 15 does",
    "  line 15 has the key order(13), as line 13 does",
    "  line 16 requires line 13 as its order, which has the key order(13), as line 15 does",
  ]
}

fn order(id: Int, customer: Int = 1) -> Row { :order(Order { id, customer }) }

fn item(order: Int, product: Text = "kettle") -> Row { :item(Item { order, product }) }

fn known_ids() -> Set<Id> { Set.of([Id.customer(1), :product("kettle")]) }

test "an order is held back by a bad item, or by being sent twice" {
  rows = [
    order(10),
    item(10),
    item(10, "kettel"),
    order(11),
    item(11),
    order(12),
    item(12),
    order(12),
    item(12),
  ]

  parts = quarantine.split(rows, known_ids(), describe, clear)
  expect parts.accepted == [order(11), item(11)]
  expect parts.report.explain(0, line)
    == "line 1 includes line 3, which requires "
      + `product("kettel") as its product, which doesn't exist`

  expect parts.report.explain(5, line) == "line 6 has the key order(12), as line 8 does"
}

fn any_order_or_item() -> Row {
  id = each(10, 11)
  each(order(id), order(id, customer: 2), item(id), item(id, "kettel"))
}

fn belongs_to(row: Row, id: Int) -> Bool {
  match row {
    :order(order) => order.id == id
    :item(item) => item.order == id
    :customer(_) | :address(_) => false
  }
}

test "an order and its items all get in if they're sound and it's sent once, or else none does" {
  rows = List.filled_by(each(1..=4), _ => any_order_or_item())
  parts = quarantine.split(rows, known_ids(), describe, clear)
  for id in [10, 11] {
    sent = rows.filter(row => belongs_to(row, id))
    imported = parts.accepted.filter(row => belongs_to(row, id))
    if sent.all(row => row is :order(_)) {
      // With no items to mix up, the first sound copy keeps the key.
      expect imported == sent.filter(row => row == order(id)).first_items(1)
    } else if sent.filter(row => row != item(id)) == [order(id)] {
      expect imported == sent
    } else {
      expect imported.is_empty()
    }
  }
}
