// Plays the engineer who reads the reports, for the other tests.
import codec
import sha256

// A file's hash, as both reports give it.
pub fn hash_of(contents: [u8]) -> Text { codec.hex(sha256.sha256(contents)) }

// Returns the name and the volume from each of the report's lines.
pub fn volumes_in(report: Str) -> List<Text> {
  report.lines()[1..].map(line => line.split(',').list()[..2].join(" "))
}

// What a spreadsheet writes if it's told to save this ASCII text as UTF-16.
pub fn in_utf16(text: Str) -> List<u8> {
  concat([[0xff, 0xfe], text.bytes.flat_map(byte => [byte, 0])])
}
