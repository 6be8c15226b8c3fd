// How a manifest is saved: a line with its format's number, a checksum, and then its body.
import bytes
import crc
import ./date_table { DateTable }
import ./manifest { Manifest }
import ./words { Rules }

// The number in a manifest's first line covers the segments' layout and the rules for words too.
// golden.tests fails if they change under it.
table Format        | number: Str | rules: Rules | has_dates: Bool {
  as_filed          | "1"         | :as_filed    | false
  spelled_out       | "2"         | :spelled_out | false
  dated_as_filed    | "3"         | :as_filed    | true
  dated_spelled_out | "4"         | :spelled_out | true
}

fn format_of(manifest: Manifest) -> Format {
  has_dates = not manifest.dates.is_empty()
  Format.all.first_where(format => format.rules == manifest.rules and format.has_dates == has_dates)
    else panic("both rules have a format with dates, and one without")
}

const header_start = "patents index "

fn Format.header(self) -> Text { "{header_start}{@number}\n" }

// Formats share layouts, so damage to the number could have an index read by the wrong rules. From
// format 2 on, the checksum covers the header, so that no body has the same one in two formats.
fn Format.checksum(self, body: [u8]) -> u32 {
  crc.crc32c(if self is :as_filed { 0 } else { crc.crc32c(0, @header()) }, body)
}

// Returns the format's number, if the first line has one that this program doesn't know.
pub fn unknown_format(saved: [u8]) -> Text? {
  number = try saved.cut('\n').0.strip_prefix(header_start)
  if number.is_empty() or not number.all(byte => byte.is_digit()) { return none }
  if Format.all.any(format => number == format.number) { none } else { number.utf8_lossy() }
}

// The rules are saved as the format's number, and any dates after the rest, so earlier builds can
// still read an index that has no dates.
pub fn encode(manifest: Manifest) -> List<u8> {
  format = format_of(manifest)
  var body = bytes.encode(manifest)
  if format.has_dates { bytes.encode_to(manifest.dates, edit body) }
  concat([format.header(), format.checksum(body).le_bytes(), body])
}

// Returns none if the bytes are damaged.
pub fn decode(saved: [u8]) -> Manifest? {
  format = try Format.all.first_where(format => saved.starts_with(format.header()))
  rest = saved[format.header().size..]
  if try rest.le32(0) != format.checksum(rest[4..]) { return none }

  var at = 4
  undated = try bytes.try_decode_at<Manifest>(rest, edit at)
  dates = if format.has_dates {
    try bytes.try_decode_at<DateTable>(rest, edit at)
  } else {
    DateTable()
  }

  if at == rest.size { Manifest.from_parts(undated, format.rules, dates) } else { none }
}
