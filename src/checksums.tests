import sha256

fn entry(name: Str, contents: Str = "abc") -> Entry {
  Entry { name, digest: sha256.sha256(contents) }
}

const abc = "ba7816bf8f01cfea414140de5dae2223b00361a396177a9cb410ff61f20015ad"
const summit = "61f78ef4dd6a9adb773aeb202ecc0b222e3f824a29ad1c6a735acb07482685b3"
const example = "# files: 2\n{summit}  summit.txt\n{abc}  wind/300hpa.grib\n"

test "the checksums are a count, and a line for each file in order" {
  entries = [entry("wind/300hpa.grib"), entry("summit.txt", "Summit wind 115 km/h\n")]
  expect encode(entries).utf8() == example
  expect decode(example) == entries.reversed()
}

test "odd names are written as sha256sum writes them" {
  (name, line) = each(
    ("a\\b", "\\{abc}  a\\\\b"),
    ("a\nb", "\\{abc}  a\\nb"),
    ("a\r", "\\{abc}  a\\r"),
    ("a\\n", "\\{abc}  a\\\\n"),
    (" *a\t", "{abc}   *a\t"),
    ("-", "{abc}  ./-"),
  )
  expect encode([entry(name)]).utf8() == "# files: 1\n{line}\n"
  expect decode("# files: 1\n{line}\n") == [entry(name)]
}

test "names are sorted by their own bytes, whatever they're written as" {
  not_utf8 = system.decode_file_name([0x80])
  names: List<Text> = ["B", "a\n", "a-b", "a/b", "aB", not_utf8, "\u{e9}"]
  entries = names.map(name => entry(name))
  expect decode(encode(entries.reversed())) == entries
}

test "checksums that are malformed or miscounted, name no file or lead outside are refused" {
  expect decode(
    each(
      "# files: 0\n",
      "# files: 1\n\n",
      "# files: 2\n{abc}  a\n{abc}  a\n",
      "# files: 2\n{abc}  b\n{abc}  a\n",
      "# files: 1\n\\{abc}  a\\x\n",
      example.replace("files: 2", each("files: 1", "files: 3", "files: 02", "Files: 2")),
      example.replace("summit.txt", each("../NOTE.txt", "/summit.txt", "a/../../b", "", "a\u{0}")),
      example.replace("  ", " "),
      example.replace("ba78", each("ba7", "ba7g", "ba788")),
      example.replace("\n", "\r\n"),
      example + "\n",
    )
  ) is none
}

test "checksums that have been cut short anywhere are refused" {
  expect decode(example[..each(0..example.size)]) is none
}

type Letter = backslash | line_feed | carriage_return | n | space | hyphen | dot | slash | high

fn name_of(letters: [Letter]) -> FileName? {
  FileName.of(system.decode_file_name(letters.map(letter => match letter {
    :backslash => u8('\\')
    :line_feed => '\n'
    :carriage_return => '\r'
    :n => 'n'
    :space => ' '
    :hyphen => '-'
    :dot => '.'
    :slash => '/'
    :high => 0xff
  })))
}

test "whatever the names, the checksums read back and have the size that was planned" (
  drawn: List<(List<Letter>, Digest)>,
) {
  named =
    drawn.filter_map(((letters, digest)) => name_of(letters).map(name => Entry { name, digest }))
  entries = Map.of(named + [entry("a")], it => (it.name, it)).values()
  text = encode(entries)
  expect text.size == size_for(entries.map(it => it.name))
  expect decode(text).map(read_back => Set.of(read_back)) == Set.of(entries)
}
