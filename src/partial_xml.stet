// Reads as much of an XML file as is intact. An ordinary parser rejects a file that's cut short,
// but the records before the cut were slow to fetch and are worth keeping.
import scan { Scanner }

// Names have no namespace prefix, since catalogs differ in the prefixes that they choose.
pub data Element {
  name: Text,
  attributes: Map<Text, Text> = Map(),
  text: Text = "",   // The text directly inside it, without that of its children.
  offset: Size = 0,  // Where it stands in its parent's text.
  children: List<Element> = [],
  is_closed: Bool = false,  // Whether all of it was read, up to its end tag.
}

pub fn Element.child(self, name: Str) -> read Element? {
  from self

  @children.first_where(child => child.name == name)
}

pub fn Element.has_several(self, name: Str) -> Bool {
  @children.count(child => child.name == name) > 1
}

// Its text, with that of its children in place.
pub fn Element.full_text(self) -> Text {
  var text = "", copied = 0
  for child in @children {
    text.add(@text[copied..child.offset])
    text.add(child.full_text())
    copied = child.offset
  }

  text + @text[copied..]
}

// `broken_at` is the line where reading stopped, unless the whole file was read.
pub data Document { root: Element?, broken_at: Int? }

type Broken {}

const spaces = ascii_set(" \t\r\n")
const name_ends = ascii_set(" \t\r\n<>/=\"'!?&")

pub fn parse(bytes: [u8]) -> Document {
  claim if result.broken_at is none {
    is_utf8(bytes)
      and not bytes.has(0)
      and result.root is some(root)
      and (root.children.is_empty() or has_end_tag(bytes, root.name))
  }

  text = intact_text(bytes)
  var input = scan.new(text), top = Element { name: "" }
  is_well_formed = {
    _ = input.eat("\u{feff}")
    skip_between_elements(edit input)
    read_element(edit input, edit top)
    skip_between_elements(edit input)
    input.is_at_end()
  } catch _ {
    false
  }

  is_whole = is_well_formed and text.size == bytes.size
  Document {
    root: top.children.pop(),
    broken_at: if is_whole { none } else { scan.position(text, input.offset()).line },
  }
}

// Whether there's an end tag for this name anywhere, even past a fault.
pub fn reaches_end_of(bytes: [u8], name: Str) -> Bool {
  bytes.split('<').any(
    tag => tag.strip_prefix("/") is some(rest)
      and rest.cut('>') is (written, some(_))
      and without_prefix(written.trim_end().utf8_lossy()) == name
  )
}

// Stops at the first byte that isn't UTF-8, or is a zero, as a hole in a download is.
fn intact_text(bytes: [u8]) -> Str {
  claim result.bytes.is_prefix_of(bytes) and not result.bytes.has(0)

  before_hole = bytes[..bytes.find_or_end(0)]
  if before_hole.utf8() is some(text) { return text }

  var size = 0
  while before_hole.decode_char(size) is some((_, width)) { size += width }
  before_hole[..size].utf8() else panic("each of these characters was decoded")
}

// The element joins its parent before it's filled in, so that a failure leaves what was read.
fn read_element(edit input: Scanner, edit parent: Element) {
  max_depth 128  // A reply is about six elements deep. This only keeps the stack from overflowing.
  claim parent.name == old parent.name
  claim if succeeds and is_reading(old input, old input.text) {
    is_reading(input, old input.text)
      and parent.children.last() is some(last)
      and (last.children.is_empty() or has_end_tag(input.text, last.name))
  }

  consume(edit input, "<")
  name = read_name(edit input)
  parent.children.push(Element { name: without_prefix(name), offset: parent.text.size })
  edit element = parent.children[parent.children.size - 1]
  read_attributes(edit input, edit element.attributes)
  if not input.eat("/>") {
    consume(edit input, ">")
    loop {
      invariant if is_reading(old input, old input.text) { is_reading(input, old input.text) }

      element.text.add(unescape(input.eat_until('<')))
      if input.eat("</") { break }
      if read_enclosed(edit input, "<![CDATA[", "]]>") is some(text) {
        element.text.add(text)
      } else if not skip_remark(edit input) {
        read_element(edit input, edit element)
      }
    }

    finish_end_tag(edit input, name)
  }

  element.is_closed = true
}

// Reads what follows an end tag's "</".
fn finish_end_tag(edit input: Scanner, name: Str) {
  claim if succeeds and is_reading(old input, old input.text) {
    is_reading(input, old input.text)
      and appears_at(input.text, name, old input.offset())
      and closes_tag(input.text, old input.offset() + name.size, input.offset() - 1)
  }

  consume(edit input, name)
  input.skip_while(spaces)
  consume(edit input, ">")
}

fn read_attributes(edit input: Scanner, edit attributes: Map<Text, Text>) {
  claim if succeeds and is_reading(old input, old input.text) { is_reading(input, old input.text) }

  loop {
    input.skip_while(spaces)
    if input.peek_byte() is some('>' | '/') { return }

    name = read_name(edit input)
    input.skip_while(spaces)
    consume(edit input, "=")
    input.skip_while(spaces)
    quote = if input.peek_byte() == '"' { "\"" } else { "'" }
    value = read_enclosed(edit input, quote, quote) else fail Broken {}
    if attributes.has(name) { fail Broken {} }
    attributes[name] = unescape(value)
  }
}

fn without_prefix(name: Str) -> Str { name.cut(':').1 else name }

fn read_name(edit input: Scanner) -> Text {
  name = input.eat_until_one_of(name_ends)
  if name.is_empty() { fail Broken {} }
  name
}

// Returns what's between the two marks, or none if the input isn't at `open`.
fn read_enclosed(edit input: Scanner, open: Str, close: Str) -> Text? {
  claim if succeeds and is_reading(old input, old input.text) { is_reading(input, old input.text) }

  if not input.eat(open) { return none }
  inside: Text = input.eat_until_text(close)
  consume(edit input, close)
  inside
}

// Skips one comment or processing instruction, and returns whether there was one.
fn skip_remark(edit input: Scanner) -> Bool {
  read_enclosed(edit input, "<!--", "-->") is not none
    or read_enclosed(edit input, "<?", "?>") is not none
}

fn skip_between_elements(edit input: Scanner) {
  claim if succeeds and is_reading(old input, old input.text) { is_reading(input, old input.text) }

  input.skip_while(spaces)
  while skip_remark(edit input) { input.skip_while(spaces) }
}

fn consume(edit input: Scanner, expected: Str) {
  if not input.eat(expected) { fail Broken {} }
}

// An ampersand that starts no known reference stays as it is. That's a slip of the catalog's and
// not of the connection's, so asking again would never mend it.
fn unescape(escaped: Str) -> Text {
  (plain, some(rest)) = escaped.cut('&') else return escaped
  var text: Text = plain
  for part in rest.split('&') {
    if part.cut(';') is (name, some(after)) and referenced_char(name) is some(character) {
      text.add("{character}{after}")
    } else {
      text.add("&{part}")
    }
  }

  text
}

fn referenced_char(name: Str) -> Char? {
  match name {
    "amp" => '&'
    "lt" => '<'
    "gt" => '>'
    "quot" => '"'
    "apos" => '\''
    else => {
      digits = try name.strip_prefix("#")
      code = match digits.strip_prefix("x") {
        some(hex) => hex.parse_digits(16)
        none => digits.parse_digits(10)
      }

      Char.of(try u32.of(try code))
    }
  }
}

// The bytes hold an end tag for this name, with or without a prefix.
pub spec fn has_end_tag(bytes: [u8], name: Str) -> Bool {
  any written: Text {
    without_prefix(written) == name and any first: Int {
      any last: Int { is_end_tag(bytes, first, last, written) }
    }
  }
}

spec fn is_end_tag(bytes: [u8], first: Int, last: Int, written: Str) -> Bool {
  appears_at(bytes, "</", first)
    and appears_at(bytes, written, first + 2)
    and closes_tag(bytes, first + 2 + written.size, last)
}

spec fn closes_tag(bytes: [u8], first: Int, last: Int) -> Bool {
  0 <= first <= last < bytes.size
    and bytes[last] == '>'
    and every at in first..last { bytes[at] is ' ' | '\t' | '\r' | '\n' }
}

spec fn is_reading(input: Scanner, text: Str) -> Bool {
  input.text == text and input.rest.bytes == text.bytes[input.offset()..]
}
