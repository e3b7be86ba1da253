// Reads a spreadsheet of gifts, and finds each problem that doesn't depend on the saved records.
import calls
import csv
import email { Email }
import fields
import time
import unicode
import ../share/import_limits { max_gifts }
import ../share/money { Amount, Money }
import ../share/text_keys { identifier_key }
import ./entering { has_begun }
import ./records { Day, DonorDetails, GiftDetails, Label, Name, Reference, Restriction }

pub table Column | heading: Str {
  reference      | "Reference"
  donor          | "Donor"
  email          | "Email"
  received       | "Received"
  amount         | "Amount"
  place          | "Place"
  purpose        | "Purpose"
}

// `row` is the number that a spreadsheet shows. `column` is none if it's about the whole row.
pub data Remark { row: Int, column: Column?, reason: Text }
pub Remark is fields.Fields

// A part is none if one of its cells has a problem. The rest can still be checked.
pub data Row { number: Int, reference: Reference?, donor: DonorDetails?, details: GiftDetails? }

pub data Sheet { rows: List<Row> = [], problems: List<Remark> = [] }

// Where each of `Column.all` is in a row, and how many cells row 1 has.
data Layout { positions: List<Size>, width: Size }

// These cells are refused in the same words as the forms' fields.
const bad_reference: Text = where_message<Reference>()
const bad_name: Text = where_message<Name>()
const bad_amount: Text = where_message<Amount>()

fn where_message<T: fields.Fields>() -> Text {
  :checked(_, some(rule)) = fields.shape<T>() else panic("the type has a `where`")
  rule.message
}

pub fn parse(bytes: [u8], now: Moment) -> Sheet {
  file = bytes.utf8()
    else fail calls.invalid("That isn't a UTF-8 CSV file. Save the spreadsheet as “CSV UTF-8”.")
  text = csv.repair(file, ',', csv.Leniency { trim_around_quotes: true })
  var reader = csv.reader(text, ','), sheet = Sheet {}
  sheet.add_rows(edit reader, now) catch csv.ParseError(e) {
    reason = "This row isn't valid CSV, so nothing from here on was read: {e.kind.message()}"
    sheet.refuse(reader.row_number, none, reason)
  }

  sheet.refuse_repeats()
  sheet
}

fn Sheet.add_rows(edit self, edit reader: csv.Reader, now: Moment) {
  has_headings = reader.next() and reader.row_number == 1
  layout = @layout_of(if has_headings { reader.row[..] } else { [] }) else return
  while reader.next() {
    if reader.row.all(cell => unicode.trim(cell).is_empty()) { continue }
    if @rows.size == max_gifts {
      fail calls.invalid(
        "A file can have up to {max_gifts.with_commas()} gifts. Split this one, and import each part."
      )
    }

    row = @row_from(reader.row, reader.row_number, layout, now)
    @rows.push(row)
  }
}

fn Sheet.layout_of(edit self, headings: [Text]) -> Layout? {
  var positions = List<Size>()
  for column in Column.all {
    wanted = identifier_key(column.heading)
    if headings.find_where(it => identifier_key(it) == wanted) is some(position) {
      if headings[position + 1..].any(it => identifier_key(it) == wanted) {
        @refuse(1, column, "Row 1 has this heading more than once.")
      } else {
        positions.push(position)
      }
    } else {
      @refuse(1, column, "Row 1 doesn't have this heading.")
    }
  }

  if positions.size == Column.all.size { Layout { positions, width: headings.size } } else { none }
}

fn Sheet.row_from(edit self, cells: [Text], number: Int, layout: Layout, now: Moment) -> Row {
  // An amount such as 1,500 with no quotation marks would otherwise be read as 1.
  if cells.size > layout.width or layout.positions.any(position => position >= cells.size) {
    reason = "This row has {cells.size.with_noun("cell", "cells")}, and row 1 has {layout.width}. A cell that has a comma needs quotation marks."
    @refuse(number, none, reason)
    return Row { number, reference: none, donor: none, details: none }
  }

  var line = Line { number, cells: layout.positions.map(at => Text(unicode.trim(cells[at]))) }
  row = Row {
    number,
    reference: line.cell(:reference, Reference.of, bad_reference),
    donor: line.donor(),
    details: line.details(now),
  }

  @problems.extend(line.problems)
  row
}

// One row's trimmed cells, in the order of `Column.all`.
type Line { number: Int, cells: List<Text>, problems: List<Remark> = [] }

// Returns none if the cell doesn't fit, and notes the problem.
fn Line.cell<T: Owned>(edit self, column: Column, read: fn(Str) -> T?, reason: Str) -> T? {
  value = read(@cells[Int(column)])
  if value is none { @problems.push(Remark { row: @number, column, reason }) }
  value
}

// The same, but an empty cell is `some(none)`.
fn Line.optional<T: Owned>(edit self, column: Column, read: fn(Str) -> T?, reason: Str) -> T?? {
  if @cells[Int(column)].is_empty() { return some(none) }
  some(some(try @cell(column, read, reason)))
}

fn Line.donor(edit self) -> DonorDetails? {
  name = @cell(:donor, Name.of, bad_name)
  address = @optional(:email, Email.read, "Enter an address such as ann@example.com, or nothing.")
  DonorDetails { name: try name, email: try address }
}

fn Line.details(edit self, now: Moment) -> GiftDetails? {
  received = @received(now)
  amount = @amount()
  place = @optional(:place, Label.of, "Keep this to 60 characters.")
  purpose = @optional(:purpose, Label.of, "Keep this to 60 characters.")
  GiftDetails {
    amount: try amount,
    received: try received,
    restriction: Restriction { place: try place, purpose: try purpose },
  }
}

fn Line.received(edit self, now: Moment) -> Day? {
  date = try @cell(:received, text => time.Date.parse(text), "Write a real date, like 2026-03-01.")
  day = try @cell(:received, _ => Day.of(date), "That date is before 1900.")
  @cell(:received, _ => if has_begun(day, now) { day } else { none }, "That date is in the future.")
}

fn Line.amount(edit self) -> Amount? {
  digits = try @cell(:amount, without_commas, "Write an amount like 1250.5 or 1,250.50.")
  @cell(:amount, _ => Amount.of(try Money.read(digits)), bad_amount)
}

// Returns none unless the text is digits, with commas between all or none of its thousands, and up
// to two decimals. Nobody who means 500 writes 0,500.
fn without_commas(text: Str) -> Text? {
  (whole, decimals) = text.cut('.')
  if decimals is some(it) and not (are_digits(it) and it.size <= 2) { return none }
  (first, rest) = whole.cut(',')
  if not are_digits(first) { return none }
  if rest is some(thousands) {
    if first.size > 3 or first.starts_with("0") { return none }
    for group in thousands.split(',') {
      if not (are_digits(group) and group.size == 3) { return none }
    }
  }

  text.replace(",", "")
}

fn are_digits(text: Str) -> Bool { not text.is_empty() and text.bytes.all(it => it.is_digit()) }

fn Sheet.refuse_repeats(edit self) {
  var rows_with = Map<Text, List<Int>>()
  for row in @rows {
    reference = row.reference else continue
    rows_with.get_or_insert(identifier_key(reference), []).push(row.number)
  }

  for _, numbers in rows_with {
    [first, second, ..] = numbers else continue
    for number in numbers {
      other = if number == first { second } else { first }
      @refuse(number, :reference, "Row {other} has the same reference.")
    }
  }
}

fn Sheet.refuse(edit self, row: Int, column: Column?, reason: Str) {
  @problems.push(Remark { row, column, reason })
}
