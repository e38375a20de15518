import system { FakeLog, FakeStdout }

test "the demo tidies, extracts, grafts and restyles" {
  var stdout = FakeStdout.new()
  code = with Console = edit stdout, Log = FakeLog.new() { main() }
  expect code == 0
  expect stdout.out.utf8_lossy() == """
    The catalog:
      <catalog xmlns:old="urn:retired" xmlns:xs="urn:types">
        <p:book xmlns:p="urn:products" type="xs:novel">
          Emma
        </p:book>
        <p:author xmlns:p="urn:people" xml:lang="en"/>
        <p:map xmlns:p="urn:products" p:scale="50000"/>
      </catalog>
    Tidied:
      <catalog xmlns:xs="urn:types" xmlns:p="urn:products">
        <p:book type="xs:novel">
          Emma
        </p:book>
        <p2:author xmlns:p2="urn:people" xml:lang="en"/>
        <p:map p:scale="50000"/>
      </catalog>
    Its book, standing alone:
      <p:book xmlns:xs="urn:types" xmlns:p="urn:products" type="xs:novel">
        Emma
      </p:book>
    Grafted into an order:
      <order xmlns="urn:orders" xmlns:p="urn:payments">
        <p:card/>
        <p2:book xmlns:xs="urn:types" xmlns:p2="urn:products" type="xs:novel">
          Emma
        </p2:book>
      </order>
    Refused: the prefix "gift" isn't declared at /2
    A generated message:
      <message xmlns="urn:messages">
        <ns1:order xmlns:ns1="urn:orders" id="7"/>
        <ns2:order xmlns:ns2="urn:orders" ns2:rush="yes"/>
        <xsd:date xmlns:xsd="urn:types"/>
      </message>
    Restyled:
      <m:message xmlns:m="urn:messages" xmlns:o="urn:orders">
        <o:order id="7"/>
        <o:order o:rush="yes"/>
        <xs:date xmlns:xs="urn:types"/>
      </m:message>
    For urn:messages, "" became "m"
    For urn:orders, "ns1" became "o"
    For urn:orders, "ns2" became "o"
    For urn:types, "xsd" became "xs"

    """
}
