const sample = """
  \u{feff}<?xml version="1.0"?>
  <!-- A comment. -->
  <o:list kind = 'a &amp; b' size="2">
    <item>ጤፍ &lt;&#x1320;&#65;<![CDATA[<&amp;>]]><!-- </item> --></item>
    <item/>
  </o:list >
  """

test "reads names, attributes, references and CDATA" {
  document = parse(sample)
  expect document.broken_at is none
  root = document.root else panic("it has a root")
  expect root.name == "list"
  expect root.attributes.get("kind") == "a & b"
  expect root.children.map(item => item.text) == ["ጤፍ <ጠA<&amp;>", ""]
}

test "a file that's cut at any byte is broken" {
  for size in 0..sample.size { expect parse(sample.bytes[..size]).broken_at is not none }
}

test "what comes before a cut, a hole or a bad byte is kept" {
  var bytes = copy "<a><b>one</b>\n<b>t".bytes
  if each(true, false) { bytes = concat([bytes, [each(u8(0), 0xff)], "o</b></a>"]) }
  document = parse(bytes)
  expect document.broken_at == 2
  root = document.root else panic("it has a root")
  expect root.children.map(item => (item.text, item.is_closed)) == [("one", true), ("t", false)]
}

test "malformed files are broken" {
  text = each("<a></b>", "<a></ab>", "<a/><a/>", "<a/>x", "<a/>\0", "<a b=c/>", "<a b='' b=''/>")
  expect parse(text).broken_at == 1
}

test "endless nesting is broken, and doesn't overflow the stack" {
  expect parse("<a>".repeat(100_000)).broken_at == 1
}

test "an unknown reference stays as it is" {
  text = each("R&D", "a&nbsp;b", "&#xD800;", "&#99999999999;", "&&;")
  expect unescape(text) == text
}

test "any one wrong byte is read without a panic" (position: u16, byte: u8) {
  var bytes = copy sample.bytes
  bytes[Int(position) % bytes.size] = byte
  _ = parse(bytes)
}
