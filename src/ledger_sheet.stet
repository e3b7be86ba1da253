// A spreadsheet of every released payment, for whoever checks the charity's accounts.
import csv
import server/backend { Staff }
import server/http { Request }
import server/sheets
import server/verbs { Verbs }
import ./books { Books }
import ./records { Payment }
import ./state { database }

pub fn add_route(edit router: backend.Router) {
  router.read("GET /payments.csv", (staff: Staff, request: Request) => {
    database.read(request, db => sheets.download("payments.csv", sheet_for(db.books(staff))))
  })
}

const headings: List<Text> = [
  "Release", "Donor", "Gift received", "Gift amount", "Only in", "Only for", "Project", "Place",
  "Purpose", "Paid",
]

fn sheet_for(books: Books) -> csv.Writer {
  var sheet = csv.Writer.for_people(',')
  sheet.write_row(headings)
  released = books.payments.filter(payment => payment.release < books.release)
  for payment in released.sorted_by(payment => payment.release) {
    sheet.write_row(row_for(books, payment))
  }

  sheet
}

fn row_for(books: Books, payment: Payment) -> List<Text> {
  donor = books.donors.get(payment.donor_id) else panic("a donor who has gifts is kept")
  gift = books.gifts.get(payment.gift_id)?.details else panic("a spent gift is kept")
  project = books.projects.get(payment.project_id)?.details else panic("a paid project is kept")
  [
    "{payment.release}",
    donor.name,
    "{gift.received}",
    "{gift.amount}",
    "{gift.restriction.place else ""}",
    "{gift.restriction.purpose else ""}",
    project.title,
    project.work.place,
    project.work.purpose,
    "{payment.amount}",
  ]
}
