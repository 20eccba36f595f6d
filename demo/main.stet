// Imports a shop's customers, their addresses, their orders and the orders' items.
import quarantine { Record, Reference, optional, part_of, required }

// A case for each kind of row that can be referred to.
type Id = customer(Int) | address(Int) | order(Int) | product(Text)

// A customer and their home address require each other, which is a loop.
data Customer { id: Int, name: Text, home: Int, referrer: Int? = none }
data Address { id: Int, customer: Int }
data Order { id: Int, customer: Int }
data Item { order: Int, product: Text }
type Row = customer(Customer) | address(Address) | order(Order) | item(Item)

fn describe(row: Row) -> Record<Id> {
  match row {
    :customer(customer) => {
      var record = Record<Id> { key: :customer(customer.id) }
      record.references.push(required("home", :address(customer.home)))
      if customer.referrer is some(id) {
        record.references.push(optional("referrer", :customer(id)))
      }

      if customer.name.is_blank() { record.problem = "the name is blank" }
      record
    }
    :address(address) => Record {
      key: :address(address.id),
      references: [required("customer", :customer(address.customer))],
    }
    :order(order) => Record {
      key: :order(order.id),
      references: [required("customer", :customer(order.customer))],
    }
    // An item is part of its order, so that they get in together or not at all.
    :item(item) => Record {
      key: none,
      references: [
        part_of("order", :order(item.order)),
        required("product", :product(item.product)),
      ],
    }
  }
}

// The referrer is the only optional link. With several, look at the reference's field.
fn clear(edit row: Row, _reference: Reference<Id>) {
  if edit row is :customer(customer) { customer.referrer = none }
}

fn batch() -> List<Row> {
  [
    :customer(Customer { id: 1, name: "Ann", home: 1, referrer: 2 }),
    :address(Address { id: 1, customer: 1 }),
    :customer(Customer { id: 2, name: "", home: 2 }),
    :address(Address { id: 2, customer: 2 }),
    :order(Order { id: 10, customer: 1 }),
    :item(Item { order: 10, product: "kettle" }),
    :item(Item { order: 10, product: "mug" }),
    :order(Order { id: 11, customer: 1 }),
    :item(Item { order: 11, product: "mug" }),
    :item(Item { order: 11, product: "kettel" }),
    :order(Order { id: 12, customer: 2 }),
    :item(Item { order: 12, product: "kettle" }),
    :order(Order { id: 13, customer: 1 }),
    :item(Item { order: 13, product: "mug" }),
    :order(Order { id: 13, customer: 1 }),
    :item(Item { order: 13, product: "mug" }),
  ]
}

fn line(index: Size) -> Text { "line {index + 1}" }

fn main() {
  existing = Set.of([Id.product("kettle"), :product("mug")])
  parts = quarantine.split(batch(), existing, describe, clear)

  Console.print("Accepted:")
  for row in parts.accepted { Console.print("  {row}") }

  Console.print("Cleared:")
  for index, verdict in parts.report.verdicts {
    :accepted(cleared) = verdict else continue
    for link in cleared {
      Console.print("  the {link.reference.field} on {line(index)}")
    }
  }

  Console.print("Held back:")
  for held in parts.held { Console.print("  {parts.report.explain(held.index, line)}") }
}
