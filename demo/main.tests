import system { FakeLog, FakeStdout }

test "the demo tidies, extracts and grafts" {
  var stdout = FakeStdout.new()
  code = with Console = edit stdout, Log = FakeLog.new() { main() }
  expect code == 0
  expect stdout.out.utf8_lossy() == """
    The catalog:
      <catalog xmlns:old="urn:retired" xmlns:xs="urn:types">
        <p:book xmlns:p="urn:products" type="xs:novel">
          Emma
        </p:book>
        <p:author xmlns:p="urn:people" xml:lang="en"/>
        <p:map xmlns:p="urn:products" p:scale="50000"/>
      </catalog>
    Tidied:
      <catalog xmlns:xs="urn:types" xmlns:p="urn:products">
        <p:book type="xs:novel">
          Emma
        </p:book>
        <p2:author xmlns:p2="urn:people" xml:lang="en"/>
        <p:map p:scale="50000"/>
      </catalog>
    Its book, standing alone:
      <p:book xmlns:xs="urn:types" xmlns:p="urn:products" type="xs:novel">
        Emma
      </p:book>
    Grafted into an order:
      <order xmlns="urn:orders" xmlns:p="urn:payments">
        <p:card/>
        <p2:book xmlns:xs="urn:types" xmlns:p2="urn:products" type="xs:novel">
          Emma
        </p2:book>
      </order>
    Refused: the prefix "gift" isn't declared at /2

    """
}
