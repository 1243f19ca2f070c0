// A bundle's SHA256SUMS.txt: a count of its files, and then a line for each as sha256sum writes it.
import codec
import system
import ./manifest { FileName }

const heading = "# files: "
const digits = 64

pub type Digest = [u8; 32]
pub data Entry { name: FileName, digest: Digest }

pub fn encode(entries: [Entry]) -> List<u8> {
  var text = concat(["{heading}{entries.size}\n"])
  for entry in entries.sorted_by(entry => system.raw_name_bytes(entry.name)) {
    name = system.raw_name_bytes(entry.name)
    escaped = name.replace("\\", "\\\\").replace("\n", "\\n").replace("\r", "\\r")
    if escaped != name { text.push('\\') }

    // To sha256sum, a lone hyphen means its standard input.
    text += concat([
      codec.hex(entry.digest),
      if entry.name == "-" { "  ./" } else { "  " },
      escaped,
      "\n",
    ])
  }

  text
}

// Returns the size of the checksums of those files, which is known before they're read.
pub fn size_for(names: [FileName]) -> Size {
  encode(names.map(name => Entry { name, digest: [0; 32] })).size
}

pub fn could_start_with(text: [u8]) -> Bool { heading.starts_with(text.first_items(heading.size)) }

// Returns none unless a run could have written exactly that.
pub fn decode(text: [u8]) -> List<Entry>? {
  var entries = List<Entry>()
  for line in (try (try text.cut('\n').1).strip_suffix("\n")).split('\n') {
    entries.push(try decode_line(line))
  }

  is_distinct = Set.of(entries.map(entry => entry.name)).size == entries.size
  if is_distinct and encode(entries) == text { entries } else { none }
}

fn decode_line(line: [u8]) -> Entry? {
  rest = line.strip_prefix("\\") else line
  bytes = try codec.from_hex(try rest.slice(0, digits))
  var digest: Digest = [0; 32]
  for at, byte in bytes { digest[at] = byte }

  name = unescape(try rest[digits..].strip_prefix("  "))
  Entry {
    name: try FileName.of(system.decode_file_name(name.strip_prefix("./") else name)),
    digest,
  }
}

fn unescape(escaped: [u8]) -> List<u8> {
  var name = List<u8>(), follows_backslash = false
  for byte in escaped {
    match (follows_backslash, byte) {
      (false, '\\') => {}
      (true, 'n') => name.push('\n')
      (true, 'r') => name.push('\r')
      else => name.push(byte)
    }

    follows_backslash = byte == '\\' and not follows_backslash
  }

  name
}
