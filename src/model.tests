// A slow, plain version of the spec, for tests to compare the program with. It calls none of the
// program's code, so that one mistake can't be in both.

// What follows "error: ".
pub data Rejected { message: Text }

pub data File { name: Text, bytes: List<u8> }

// `place` is what follows "at segment " in a fault. parts[0] is the ID.
type Piece { place: Text, parts: List<List<u8>>, component: u8, ends_file: Bool = false }

// The ten fields of an item's line, with the quantity in thousandths.
type Line = List<Text>

pub const all_options: List<Text> = ["", "--totals", "--open", "--open --totals", "--status"]

// Returns what the program should print, given one of `all_options`.
pub fn output(files: [File], options: Str) -> Text {
  var pieces = List<Piece>()
  for file in files {
    pieces.append(split(file.bytes, if files.size > 1 { " in {file.name}" } else { "" }))
  }

  check_envelopes(pieces)
  lines = read_lines(pieces)
  rows = match options {
    "" => lines.map(line => shown(line))
    "--totals" => total(lines, [2, 8, 7])
    "--open" => open_lines(read_notices(pieces, lines)).map(line => shown(line))
    "--open --totals" => total(open_lines(read_notices(pieces, lines)), [8, 7])
    "--status" => status(read_notices(pieces, lines))
    else => panic("these options aren't modeled")
  }

  rows.map(row => row.join("\t") + "\n").join("")
}

fn shown(line: Line) -> Line { line[..6] + [decimal(line[6])] + line[7..] }

fn insist(holds: Bool, code: Str, place: Str) {
  if not holds { fail Rejected { message: "{code} at segment {place}" } }
}

fn value(digits: Str) -> Int { digits.to_int() else panic("these are digits") }

fn is_digits(text: Str) -> Bool { text.bytes.all(byte => "0123456789".has(byte)) }

fn is_capital(byte: u8) -> Bool { "ABCDEFGHIJKLMNOPQRSTUVWXYZ".has(byte) }

// R2 to R5, for one file. `suffix` ends each of its failures.
fn split(input: [u8], suffix: Str) -> List<Piece> {
  var pieces = List<Piece>(), at = 0, marks = List<u8>()
  loop {
    while at < input.size and " \r\n".has(input[at]) { at += 1 }
    if at == input.size { break }

    place = "{pieces.size + 1}{suffix}"
    is_header = input[at..].starts_with("ISA")
    insist(is_header or pieces.size > 0, "no-header", place)
    var end = at
    if is_header {
      end += 105
      insist(end < input.size, "truncated", place)
      marks = [input[at + 3], input[at + 104], input[at + 105]]
      insist(is_good_header(input[at..end], marks), "bad-header", place)
    } else {
      while end < input.size and input[end] != marks[2] { end += 1 }
      insist(end < input.size, "truncated", place)
    }

    parts = input[at..end].split(marks[0]).map(part => copy part)
    id = parts[0]
    insist(id.size is 2 | 3 and is_capital(id[0]), "bad-segment", place)
    insist(id.all(byte => is_capital(byte) or byte.is_digit()), "bad-segment", place)
    insist(input[at..end].all(byte => byte is 32..=126 or marks.has(byte)), "bad-segment", place)
    pieces.push(Piece { place, parts, component: marks[1] })
    at = end + 1
  }

  if pieces.is_empty() { fail Rejected { message: "empty-input{suffix}" } }
  pieces[pieces.size - 1].ends_file = true
  pieces
}

fn is_good_header(header: [u8], marks: [u8]) -> Bool {
  if Set.of(marks).size < 3 or marks[..2].has('\r') or marks[..2].has('\n') { return false }
  if marks.any(mark => mark is 'A'..='Z' | 'a'..='z' | '0'..='9' | ' ') { return false }

  separators = [4, 7, 18, 21, 32, 35, 51, 54, 70, 77, 82, 84, 90, 100, 102, 104]
  for position in 4..=104 {
    byte = header[position - 1]
    is_data = byte is 32..=126 and not marks.has(byte)
    if not (if separators.has(position) { byte == marks[0] } else { is_data }) { return false }
  }

  true
}

fn Piece.raw(self, position: Int) -> Text {
  if position < @parts.size { @parts[position].utf8_lossy() } else { "" }
}

fn Piece.need(self, holds: Bool, code: Str) { insist(holds, code, @place) }

// R7. An optional element that's absent or only spaces is "".
fn Piece.text(
  self,
  position: Int,
  low: Int = 1,
  high: Int = Int.max_value(),
  optional: Bool = false,
) -> Text {
  text = if @raw(position).replace(" ", "") == "" { "" } else { @raw(position) }
  if text == "" {
    @need(optional, "missing-element")
  } else {
    @need(low <= text.size <= high and not @parts[position].has(@component), "bad-element")
  }

  text
}

fn Piece.digits(self, position: Int, low: Int, high: Int) -> Text {
  text = @text(position, low, high)
  @need(is_digits(text), "bad-element")
  "{value(text)}"
}

// An envelope that is open.
type Open { control: Text, count: Int = 0, inner_keys: List<Text> = [] }

// R6 to R10. The bottom of the stack stands for the whole input.
fn check_envelopes(pieces: [Piece]) {
  var stack: List<Open> = [Open { control: "" }]
  for piece in pieces {
    id = piece.raw(0)
    depth = stack.size - 1
    if ["ISA", "GS", "ST"].find(id) is some(level) {
      piece.need(depth == level, "bad-order")
      control = opening_control(piece)
      key = if id == "ISA" { piece.raw(5) + piece.raw(6) + control } else { control }
      piece.need(not stack[depth].inner_keys.has(key), "duplicate")
      stack[depth].inner_keys.push(key)
      stack[depth].count += 1
      stack.push(Open { control, count: if id == "ST" { 2 } else { 0 } })
    } else if ["IEA", "GE", "SE"].find(id) is some(level) {
      piece.need(depth == level + 1 and stack[depth].count > 0, "bad-order")
      count = piece.digits(1, 1, 10)
      control = match id {
        "IEA" => piece.digits(2, 9, 9)
        "GE" => piece.digits(2, 1, 9)
        else => piece.text(2, 4, 9)
      }

      piece.need(value(count) == stack[depth].count, "count-mismatch")
      piece.need(control == stack[depth].control, "control-mismatch")
      stack.truncate(depth)
    } else {
      piece.need(depth == 3, "bad-order")
      stack[depth].count += 1
    }

    if piece.ends_file { piece.need(stack.size == 1, "unclosed") }
  }
}

fn opening_control(piece: Piece) -> Text {
  if piece.raw(0) == "ISA" {
    piece.need(piece.text(12) == "00401", "unsupported")
    return piece.digits(13, 9, 9)
  }

  if piece.raw(0) == "ST" {
    piece.need(piece.text(1) == "180", "unsupported")
    return piece.text(2, 4, 9)
  }

  piece.need(piece.text(1) == "AN", "unsupported")
  control = piece.digits(6, 1, 9)
  piece.need(piece.text(8).starts_with("004010"), "unsupported")
  control
}

// R11 to R15. `open_item` is the place of the BLI whose line is the last one so far, or "".
fn read_lines(pieces: [Piece]) -> List<Line> {
  var lines = List<Line>(), sender = "", heading = List<Text>(), previous = ""
  var defaults: List<Text> = ["", ""], has_rdr = false, open_item = ""
  for piece in pieces {
    id = piece.raw(0)
    if previous == "ST" { piece.need(id == "BGN", "missing-segment") }
    if id is "BLI" | "SE" {
      if open_item != "" {
        insist(lines[lines.size - 1][8] != "", "no-disposition", open_item)
      }

      open_item = ""
      has_rdr = false
    }

    match id {
      "ISA" => sender = piece.raw(6).trim_end()
      "BGN" => {
        purpose = piece.text(1, 2, 2)
        heading = [sender, piece.text(2, 1, 30).trim_end(), purpose, date(piece)]
        piece.need(previous == "ST", "duplicate")
        defaults = ["", ""]
      }
      "BLI" => {
        var line = heading + [piece.text(1, 2, 2), piece.text(2, 1, 48), quantity(piece)]
        unit = piece.text(4, 2, 2, optional: true)
        line.push(if unit == "" { "EA" } else { unit })
        lines.push(line + defaults)
        open_item = piece.place
      }
      "RDR" => {
        given = [piece.text(1, 2, 2, optional: true), piece.text(2, 2, 3, optional: true)]
        piece.need(not has_rdr, "duplicate")
        has_rdr = true
        for index, code in given {
          if code == "" { continue }
          if open_item != "" {
            lines[lines.size - 1][8 + index] = code
          } else {
            defaults[index] = code
          }
        }
      }
      else => {}
    }

    previous = id
  }

  lines
}

fn date(bgn: Piece) -> Text {
  text = bgn.text(3, 8, 8)
  bgn.need(is_digits(text), "bad-element")
  (year, month, day) = (value(text[..4]), value(text[4..6]), value(text[6..]))
  is_leap = year % 400 == 0 or (year % 4 == 0 and year % 100 != 0)
  days = [31, if is_leap { 29 } else { 28 }, 31, 30, 31, 30, 31, 31, 30, 31, 30, 31]
  bgn.need(year >= 1 and 1 <= month <= 12 and 1 <= day <= days[month - 1], "bad-element")
  "{text[..4]}-{text[4..6]}-{text[6..]}"
}

fn quantity(bli: Piece) -> Text {
  text = bli.text(3)
  parts = text.split('.').list()
  fits = parts.size == 1 or (parts.size == 2 and 1 <= parts[1].size <= 3)
  bli.need(fits and parts[0].size <= 9 and parts.all(part => is_digits(part)), "bad-element")
  thousandths = parts[0] + (parts.get(1) else "").pad_end(3, '0')
  bli.need(value(thousandths) > 0, "bad-element")
  thousandths
}

fn decimal(thousandths: Str) -> Text {
  digits = value(thousandths).zero_pad(4)
  var text = "{digits[..digits.size - 3]}.{digits[digits.size - 3..]}"
  while text.ends_with("0") { text.truncate(text.size - 1) }
  text.trim_suffix(".")
}

fn category(line: Line, fields: [Int]) -> List<Text> { fields.map(field => line[field]) }

// `fields` is the positions of those that tell one row from another.
fn total(lines: [Line], fields: [Int]) -> List<Line> {
  var categories = lines.map(line => category(line, fields)).sorted()
  categories.dedup()
  categories.map(wanted => {
    members = lines.filter(line => category(line, fields) == wanted)
    wanted + ["{members.size}", decimal("{members.sum(line => value(line[6]))}")]
  })
}

// `key` is ISA05, ISA06 and the reference, and `place` is the BGN's.
type Notice { key: List<Text>, place: Text, purpose: Text, date: Text, lines: List<Line> = [] }

// R16. It deals the lines out to their sets, and leaves out the tests.
fn read_notices(pieces: [Piece], lines: [Line]) -> List<Notice> {
  var notices = List<Notice>(), header = 0, dealt = 0
  for at, piece in pieces {
    if piece.raw(0) == "ISA" { header = at }
    is_real = pieces[header].raw(15).upper_ascii() != "T"
    if piece.raw(0) == "BGN" and is_real {
      key: List<Text> = [pieces[header].raw(5), pieces[header].raw(6), piece.raw(2).trim_end()]
      notices.push(Notice { key, place: piece.place, purpose: piece.raw(1), date: date(piece) })
    }

    if piece.raw(0) == "BLI" {
      if is_real { notices[notices.size - 1].lines.push(lines[dealt]) }
      dealt += 1
    }
  }

  notices
}

// R17 and R18. Returns the state of a return, and the notice that last changed it.
fn follow(key: [Text], notices: [Notice]) -> (Text, Notice) {
  var waiting = notices.filter(notice => notice.key == key), state = "new", cause = copy waiting[0]
  while not waiting.is_empty() {
    var earliest = 0
    for at, other in waiting {
      if other.date < waiting[earliest].date { earliest = at }
    }

    notice = waiting.remove(earliest)
    next = match (notice.purpose[..], state[..]) {
      ("00" | "07", "new") | ("05", _) => "open"
      ("00", "open") if last_six(notice) == last_six(cause) => continue
      ("01", _) => "cancelled"
      ("07", _) | (_, "unclear") => continue
      else => "unclear"
    }

    state = next
    cause = notice
  }

  (state, cause)
}

fn last_six(notice: Notice) -> List<Text> { notice.lines.map(line => shown(line)[4..].join("\t")) }

fn keys(notices: [Notice]) -> List<List<Text>> {
  var found = List<List<Text>>()
  for notice in notices {
    if not found.has(notice.key) { found.push(notice.key) }
  }

  found
}

fn status(notices: [Notice]) -> List<Line> {
  keys(notices).map(key => {
    dates = notices.filter(notice => notice.key == key).map(notice => notice.date).sorted()
    ["{key[1].trim_end()}", key[2], follow(key, notices).0, dates[dates.size - 1], "{dates.size}"]
  })
}

// R19, and then the lines that are still expected.
fn open_lines(notices: [Notice]) -> List<Line> {
  var lines = List<Line>()
  for notice in notices {
    (state, cause) = follow(notice.key, notices)
    if cause.place != notice.place { continue }
    insist(state != "unclear", "unclear", notice.place)
    if state == "open" { lines.extend(notice.lines) }
  }

  lines
}
