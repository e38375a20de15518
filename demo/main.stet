// Tidies a catalog, extracts a book from it, and grafts that into an order, which uses the same
// prefix for something else. Then restyles a generated message.

import prefixes { Declaration, Rules }
import ./markup { Markup, element }

fn catalog() -> Markup {
  element(
    "catalog",
    [("xmlns:old", "urn:retired"), ("xmlns:xs", "urn:types")],
    [
      element("p:book", [("xmlns:p", "urn:products"), ("type", "xs:novel")], [:text("Emma")]),
      element("p:author", [("xmlns:p", "urn:people"), ("xml:lang", "en")]),
      element("p:map", [("xmlns:p", "urn:products"), ("p:scale", "50000")]),
    ],
  )
}

fn order() -> Markup {
  element("order", [("xmlns", "urn:orders"), ("xmlns:p", "urn:payments")], [element("p:card")])
}

fn message() -> Markup {
  element(
    "message",
    [("xmlns", "urn:messages")],
    [
      element("ns1:order", [("xmlns:ns1", "urn:orders"), ("id", "7")]),
      element("ns2:order", [("xmlns:ns2", "urn:orders"), ("ns2:rush", "yes")]),
      element("xsd:date", [("xmlns:xsd", "urn:types")]),
    ],
  )
}

fn show(title: Str, document: Markup) {
  Console.print("{title}:")
  for line in document.lines() { Console.print("  {line}") }
}

fn main() {
  // xs is only used inside an attribute's value, where the package can't see it.
  rules = Rules.xml(pinned: ["xs"])

  var document = catalog()
  show("The catalog", document)
  prefixes.tidy(edit document, rules)
  show("Tidied", document)

  book = prefixes.extract(document, [0], rules)
  show("Its book, standing alone", book)

  var purchase = order()
  prefixes.graft(edit purchase, [1], book, rules)
  show("Grafted into an order", purchase)

  prefixes.graft(edit purchase, [2], element("gift:wrap"), rules) catch problem {
    Console.print("Refused: {problem}")
  }

  house_style = [
    Declaration { prefix: "m", namespace: "urn:messages" },
    Declaration { prefix: "o", namespace: "urn:orders" },
    Declaration { prefix: "xs", namespace: "urn:types" },
  ]

  var generated = message()
  show("A generated message", generated)
  changes = prefixes.restyle(edit generated, house_style, rules)
  show("Restyled", generated)
  for each in changes {
    Console.print("For {each.namespace}, \"{each.old_prefix}\" became \"{each.new_prefix}\"")
  }
}
