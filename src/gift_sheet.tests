import ./samples { ann_and_bos_rows, csv_of, donor, gift, headings }

fn parsed(text: Str) -> Sheet {
  parse(text, time.parse("2027-03-01T09:00:00Z") else panic("that's a time"))
}

// Where each remark is, as in "4 Donor", or "4 row" if it's about the whole row.
pub fn cells_of(remarks: [Remark]) -> List<Text> {
  remarks.map(it => "{it.row} {it.column?.heading else "row"}")
}

fn problem_cells(text: Str) -> List<Text> { cells_of(parsed(text).problems) }

fn amount_in(cell: Str) -> Amount? {
  parsed(csv_of(["R1,Ann,,2026-01-10,\"{cell}\",,"])).rows[0].details?.amount
}

test "each cell is read into its field" {
  sheet = parsed(csv_of(ann_and_bos_rows))
  expect sheet.problems.is_empty()
  expect sheet.rows.map(row => (row.number, "{row.reference else ""}"))
    == [(2, "R1"), (3, "R2"), (4, "R3")]
  expect sheet.rows.filter_map(row => row.donor) == [
    donor("Ann Abara"),
    DonorDetails { name: "Bo Berg" },
    DonorDetails { ..donor("Ann"), name: "Mrs A Abara" },
  ]
  expect sheet.rows.filter_map(row => row.details) == [
    gift(1_500, "2026-01-10").details(),
    gift(2_000, "2026-01-10", place: "kenya").details(),
    gift(50, "2026-02-01", purpose: "Shcools").details(),
  ]
}

test "a mark, line ends, spaces, the columns' order, other columns and blank rows don't matter" {
  rows = [
    "\u{feff}Notes, PURPOSE ,place,Amount,Received,Email,Donor,Reference,Notes",
    "\"Two\nlines\",,, \"1,500.00\" ,2026-01-10,ann@example.com,Ann Abara,R1,",
    ", ,kenya\u{a0},2000, 2026-01-10 ,,\tBo Berg,R2",
    ",Shcools,,50,2026-02-01, ANN@example.com,Mrs A Abara, R3 ,Thanked",
    ",,, ,,,,,,,,",
  ]

  expect parsed(rows.join(each("\r\n", "\n"))) == parsed(csv_of(ann_and_bos_rows))
}

test "every problem is listed, with its row and column" {
  text = csv_of([
    "R1,Ann,,2026-01-10,5,,",
    "R2,Ann,,01/02/2026,5,,",
    "R3,Ann,,2999-01-01,5,,",
    "R4,Ann,,2026-01-10,10.005,,",
    `R5,Ann,,2026-01-10,"1,50",,`,
    "R6,Ann,,2026-01-10,-20,,",
    ",Ann,,2026-01-10,5,,",
    "R8,Ann,ann,2026-01-10,5,,",
    "R9,Ann,,2026-01-10,5,,",
    "r9,Ann,,2026-01-10,5,,",
  ])

  expect problem_cells(text) == [
    "3 Received", "4 Received", "5 Amount", "6 Amount", "7 Amount", "8 Reference", "9 Email",
    "10 Reference", "11 Reference",
  ]
  expect parsed(text).problems[7..].map(it => it.reason)
    == ["Row 11 has the same reference.", "Row 10 has the same reference."]
}

test "each cell may be as long as a form allows, and one row can have a problem in all of them" {
  (label, name) = ("井".repeat(60), "井".repeat(100))
  expect problem_cells(csv_of(["{label},{name},,1900-01-01,0.01,{label},{label}"])).is_empty()
  expect problem_cells(csv_of(["{label}a,{name}a,a@,1899-12-31,0,{label}a,{label}a"]))
    == Column.all.map(it => "2 {it.heading}")
  expect problem_cells(csv_of([",,,,,Kenya,"]))
    == ["2 Reference", "2 Donor", "2 Received", "2 Amount"]
}

test "a reference, a name or an amount that doesn't fit is refused in the form's words" {
  expect parsed(csv_of([",,,2026-01-10,0,,"])).problems.map(it => it.reason) == [
    "Enter a reference of up to 60 characters.",
    "Enter a name of up to 100 characters.",
    "Enter an amount from 0.01 to 1,000,000,000.",
  ]
}

test "a date has to be real, have begun, and be written in one way" {
  date = each("2027-03-02", "2026-02-29", "2026-3-1", "20260301", "2026-03-01 00:00", "46082")
  expect problem_cells(csv_of(["R1,Ann,,{date},5,,", "R2,Ann,,2027-03-01,5,,"])) == ["2 Received"]
}

test "an amount is read with or without commas between its thousands" (amount: Amount) {
  (whole, cents) = (amount.units / 100, (amount.units % 100).zero_pad(2))
  expect amount_in("{whole}.{cents}") == amount
  expect amount_in("{whole.with_commas()}.{cents}") == amount
}

expect amount_in("1250.5") == 1_250.50 and amount_in("1,000,000,000") == 1_000_000_000

test "no other form of amount is guessed" {
  cell = each(
    "1.500",
    "1,5",
    "1,5000",
    "1234,567",
    "1,00,000",
    "1,000000",
    "0,500",
    ",500",
    "1.250,50",
    ".5",
    "5.",
    "1.2.3",
    "+5",
    "(5)",
    "$5",
    "5 USD",
    "1 500",
    "1_500",
    "1e3",
    "٥",
    "0.00",
    "1000000000.01",
    "99999999999999999999999",
  )

  expect amount_in(cell) is none
}

test "row 1 needs each heading once" {
  rows = ann_and_bos_rows.join("\n")
  expect problem_cells("{headings.replace("Purpose", "Purpse")}\n{rows}") == ["1 Purpose"]
  expect problem_cells("{headings}, amount\n{rows}") == ["1 Amount"]
  no_headings = each(
    "",
    "\n{csv_of(ann_and_bos_rows)}",
    csv_of(ann_and_bos_rows).replace(",", ";").replace("\"", ""),
  )
  expect problem_cells(no_headings) == Column.all.map(it => "1 {it.heading}")
  expect parsed(headings) == Sheet {}
}

test "a row whose cells may have slipped is a problem" {
  row = each("R1,Ann,,2026-01-10,1,500.00,,", "R1,Ann,,2026-01-10,15")
  expect problem_cells(csv_of([row])) == ["2 row"]
}

test "rows are numbered as a spreadsheet shows them, up to a misplaced quotation mark" {
  broken = each(`R3,"Ann,,2026-01-10,5,,`, `R3,Ann "A",,2026-01-10,5,,`)
  rows: List<Text> = ["", "R1,\"Ann\nAbara\",,2026-01-10,5,,", ",,", "R2,Ann,,soon,5,,", "", broken]
  expect problem_cells(csv_of(rows + ["R4,Ann,,2026-01-10,5,,"])) == ["5 Received", "7 row"]
  expect problem_cells("\"{headings}") == ["1 row"]
}

test "a file has to be UTF-8, with up to 10,000 gifts" {
  latin = concat([csv_of(ann_and_bos_rows), "R4,Jos", [0xe9], ",,2026-01-10,5,,"])
  expect parse(latin, Moment.epoch()) fails e and e.message.contains("UTF-8")

  rows = List.filled_by(10_001, n => "R{n},Ann,,2026-01-10,5,,\n,,,,,,")
  expect parsed(csv_of(rows[1..])).rows.size == 10_000
  expect parsed(csv_of(rows)) fails e and e.message.contains("up to 10,000 gifts")
}

test "a row that can't be read in full always has a problem" (at: u8, damage: Text) {
  good = csv_of(ann_and_bos_rows)
  start = good.first_bytes(at)
  sheet = parsed("{start}{damage}{good[start.size..]}")
  for row in sheet.rows {
    is_whole = row.reference is not none and row.donor is not none and row.details is not none
    expect is_whole or sheet.problems.any(it => it.row == row.number)
  }
}
