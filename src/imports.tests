import calls { Edit }
import tasks
import test_tabs { BrowserTab, css }
import server/scenarios { TestClient, checkpoint, kill, start, wait }
import ./account { joined, signed_in }
import ./donors
import ./gift_sheet { cells_of }
import ./gifts { SavedGift }
import ./main { play }
import ./people { invited }
import ./projects
import ./records { DonorDetails, GiftEntry }
import ./releases
import ./reports
import ./samples {
  ann_and_bos_rows, correct, csv_of, director_with_lodwar_wells, donor, drafts, gift, given,
  headings, import_all, references, release_all, saved_gifts, undo_newest_import, upload, well,
}

with scenarios

fn previewed(staff: TestClient, rows: [Text]) -> Preview {
  staff.send(Server.imports.preview(upload(rows)))
}

fn outcomes(shown: Preview) -> List<Text> {
  shown.rows.map(row => "{row.outcome.name} {row.donor}")
}

test "a preview shows each row's outcome and donor, and saves nothing" {
  play(() => {
    director = director_with_lodwar_wells()
    before = director.send(Server.releases.preview())
    shown = previewed(director, ann_and_bos_rows)
    expect shown.counts == Counts { added: 3, total: 3_550 }
    expect outcomes(shown) == ["added Ann Abara", "added Bo Berg", "added Ann Abara"]
    expect shown.new_donors == [
      NewDonor { name: "Ann Abara", email: "ann@example.com" },
      NewDonor { name: "Bo Berg", email: "" },
    ]
    expect shown.problems.is_empty() and cells_of(shown.notes) == ["4 Donor", "4 Purpose"]
    expect director.send(Server.releases.preview()) == before
  })
}

test "imported gifts are spent in the order of their rows" {
  play(() => {
    director = director_with_lodwar_wells()
    if each(true, false) {
      import_all(director, ann_and_bos_rows)
      expect drafts(director) == [
        "Ann Abara: 1500.00 spent, wells 1-1, 50.00 left",
        "Bo Berg: 1500.00 spent, wells 2-2, 500.00 left",
      ]
    } else {
      import_all(director, [
        copy ann_and_bos_rows[1],
        copy ann_and_bos_rows[0],
        copy ann_and_bos_rows[2],
      ])
      expect drafts(director) == [
        "Bo Berg: 2000.00 spent, wells 1-2, 0.00 left",
        "Ann Abara: 1000.00 spent, wells 3-3, 550.00 left",
      ]
    }
  })
}

test "a file that overlaps the last adds only its new rows, and leaves a correction alone" {
  play(() => {
    director = director_with_lodwar_wells()
    import_all(director, ann_and_bos_rows)
    release_all(director)
    bos = saved_gifts(director)[1]
    correct(director, bos, GiftEntry { ..bos.details, amount: 1_800 })

    next = ann_and_bos_rows.map(row => row.replace("R1", "r1")) + ["R4,Bo Berg,,2025-12-01,100,,"]
    shown = previewed(director, next)
    expect shown.counts == Counts { added: 1, skipped: 3, total: 100 }
    expect cells_of(shown.notes) == ["3 Amount"] and shown.new_donors.is_empty()

    import_all(director, next)
    expect references(director) == ["R4", "R1", "R2", "R3"]
    expect drafts(director) == ["Bo Berg: 1500.00 spent, wells 2-2, 400.00 left"]
    ann = director.send(Server.donors.list())[0].id
    expect director.send(Server.gifts.add(gift(5, "2026-01-01", reference: " r4"), ann)) fails e
      and e.message == "Another gift already has that reference."
  })
}

test "a reference is the same with other capitals and spaces, but not with another apostrophe" {
  play(() => {
    staff = director_with_lodwar_wells()
    import_all(staff, ["Q1'26 7,Bo Berg,,2026-02-10,50,,"])
    expect outcomes(previewed(staff, ["q1'26  7,Bo Berg,,2026-02-10,50,,"])) == ["skipped Bo Berg"]
    expect outcomes(previewed(staff, ["Q1’26 7,Bo Berg,,2026-02-10,50,,"])) == ["added Bo Berg"]
  })
}

test "any problem blocks the whole file" {
  play(() => {
    director = director_with_lodwar_wells()
    rows =
      ann_and_bos_rows + [Text(each("R4,Bo Berg,,2999-01-01,5,,", "R4,Ann Abara,,2026-01-01,5,,"))]
    expect outcomes(previewed(director, rows))[3].starts_with("problem")
    expect import_all(director, rows) fails e and e.message.contains("has problems")
    expect given(director).is_empty()
  })
}

test "a name that isn't enough is got past by hand, and a saved donor is never given an address" {
  play(() => {
    staff = director_with_lodwar_wells()
    (cy, john) = (DonorDetails { name: "Cy Chen" }, DonorDetails { name: "John Smith" })
    ids = [cy, donor("Dee Diaz"), copy john, john].map(it => staff.send(Server.donors.add(it)))
    rows: List<Text> = ["R1,cy  chen,,2026-01-10,1,,", "R2,John Smith,,2026-01-10,2,,"]
    expect cells_of(previewed(staff, rows + ["R3,Dee Diaz,,2026-01-10,3,,"]).problems)
      == ["3 Email", "4 Email"]

    _ = staff.send(Server.gifts.add(gift(2, "2026-01-10", reference: "R2"), ids[3]))
    mended = rows + ["R4,Cy Chen,cy@example.com,2026-01-10,4,,"]
    shown = previewed(staff, mended)
    expect outcomes(shown) == ["added Cy Chen", "skipped John Smith", "added Cy Chen"]
    expect cells_of(shown.notes) == ["4 Donor"]

    import_all(staff, mended)
    expect given(staff) == [
      "Cy Chen <> 1.00", "Dee Diaz <dee@example.com> 0.00", "John Smith <> 0.00",
      "John Smith <> 2.00", "Cy Chen <cy@example.com> 4.00",
    ]
  })
}

test "of two staff who confirm one file at the same moment, only one imports it" {
  play(() => {
    staff = [director_with_lodwar_wells(), invited("sam", :staff).0]
    seen = staff.map(it => Seen.of(previewed(it, ann_and_bos_rows).basis))
    simulate(only: [], () => {
      replies = tasks.map_index(
        2,
        i => staff[i].post_call(Server.imports.confirm(upload(ann_and_bos_rows), seen[i])),
      )
      expect replies.count(reply => reply.status() == 200) == 1
    })

    expect previewed(staff[1], ann_and_bos_rows).counts == Counts { skipped: 3 }
    import_all(staff[1], ann_and_bos_rows)
    expect references(staff[1]) == ["R1", "R2", "R3"]
  })
}

test "nothing is imported if the file, a donor or a gift has changed since the preview" {
  play(() => {
    staff = director_with_lodwar_wells()
    cy = staff.send(Server.donors.add(donor("Cy Chen")))
    seen = Seen.of(previewed(staff, ann_and_bos_rows).basis)
    var rows = copy ann_and_bos_rows
    match each(0..3) {
      0 => rows[1] = rows[1].replace("2000", "9000")
      1 => _ = staff.send(Server.donors.update(cy, Edit.of(donor("Cy Chen"), donor("Bo Berg"))))
      else => _ = staff.send(Server.gifts.add(gift(5, "2026-01-01"), cy))
    }

    expect staff.send(Server.imports.confirm(upload(rows), seen)) fails e
      and e.code == "changed_elsewhere"
    expect given(staff).size == 1
  })
}

test "a new project doesn't stop an import, but an import stops a release of other drafts" {
  play(() => {
    director = director_with_lodwar_wells()
    import_all(director, ["R0,Cy Chen,,2026-01-01,5,,"])
    seen = Seen.of(previewed(director, ann_and_bos_rows).basis)
    _ = director.send(Server.projects.add(well("Another well")))
    opened = Seen.of(director.send(Server.releases.preview()).revision)
    director.send(Server.imports.confirm(upload(ann_and_bos_rows), seen))
    expect director.send(Server.releases.release(opened, "")) fails e
      and e.code == "changed_elsewhere"
  })
}

test "an import is saved whole and once, even if the server crashes or its disk fails" {
  set_time_limit(3m)
  play(() => {
    director = director_with_lodwar_wells()
    confirming = Server.imports.confirm(
      upload(ann_and_bos_rows),
      Seen.of(previewed(director, ann_and_bos_rows).basis),
    )
    same_call = director.with_header("idempotency-key", "first-import")
    _ = simulate(() => same_call.post_call(confirming))
    expect (references(director).size, given(director).size) is (0, 0) | (3, 2)

    same_call.send(confirming)
    expect references(director) == ["R1", "R2", "R3"] and given(director).size == 2
  })
}

// ## Undoing

fn newest(staff: TestClient) -> ImportRow { staff.send(Server.imports.list())[0] }

test "an import is listed after a restart, unless it changed nothing, and sends no mail" {
  play(() => {
    (director, (sam, _)) = (director_with_lodwar_wells(), invited("sam", :staff))
    since = checkpoint()
    import_all(sam, ann_and_bos_rows)
    import_all(director, ann_and_bos_rows)
    wait(1m)
    expect since.outgoing_calls("MAIL ann@example.com").is_empty()

    kill()
    start([])
    [row] = director.send(Server.imports.list()) else panic("just one is listed")
    expect row.file_name == "gifts.csv" and row.staff_name == "sam" and not row.is_undone
    expect row.counts == Counts { added: 3, total: 3_550 } and row.new_donors == 2
  })
}

test "a typed gift is linked once, and keeps its reference when the import is undone" {
  play(() => {
    director = director_with_lodwar_wells()
    ann = director.send(Server.donors.add(donor("Ann Abara")))
    _ = director.send(Server.gifts.add(gift(1_000, "2026-01-10"), ann))
    release_all(director)
    rows = List.filled_by(2, i => "R{i + 1},Ann Abara,ann@example.com,2026-01-10,1000,,")
    expect outcomes(previewed(director, rows)) == ["linked Ann Abara", "added Ann Abara"]
    import_all(director, rows)
    expect given(director) == ["Ann Abara <ann@example.com> 2000.00"]
    expect newest(director).counts == Counts { added: 1, linked: 1, total: 1_000 }

    undo_newest_import(director)
    expect references(director) == ["R1"] and drafts(director).is_empty()

    _ = director.send(Server.donors.add(donor("Bo Berg")))
    first = saved_gifts(director)[0]
    correct(director, first, GiftEntry { ..first.details, reference: "Bo Berg cheque" })
    _ = director.send(Server.gifts.add(gift(50, "2026-02-01"), ann))
    release_all(director)
    sent = joined("ann").post_call(Server.reports.mine(none)).body
    expect sent.contains("2026-02-01") and not sent.contains("cheque") and not sent.contains("Berg")
  })
}

test "an undo keeps a donor who has given since, and is refused whole after a release" {
  play(() => {
    director = director_with_lodwar_wells()
    import_all(director, ann_and_bos_rows)
    bo = director.send(Server.donors.list())[1].id
    _ = director.send(Server.gifts.add(gift(10, "2026-05-01"), bo))
    undo_newest_import(director)
    expect given(director) == ["Bo Berg <> 10.00"] and newest(director).is_undone
    expect undo_newest_import(director) fails e
      and e.message == "That import has already been undone."

    import_all(director, ann_and_bos_rows)
    expect newest(director).counts.added == 3 and newest(director).new_donors == 1
    release_all(director)
    expect undo_newest_import(director) fails e
      and e.message.contains("A release has spent from a gift")
    expect references(director) == ["R1", "R2", "R3", "none"] and not newest(director).is_undone
  })
}

test "an undo that's refused for its last gift keeps the earlier ones" {
  play(() => {
    director = director_with_lodwar_wells()
    import_all(director, ann_and_bos_rows.reversed())
    release_all(director)
    expect undo_newest_import(director) fails e
      and e.message.contains("A release has spent from a gift")
    expect references(director) == ["R2", "R1", "R3"]
  })
}

test "an undo deletes corrected gifts, but no later one, and keeps a donor who has a report" {
  play(() => {
    director = director_with_lodwar_wells()
    rows = List.filled_by(2, i => "R{i},Ann,ann@example.com,2026-01-10,5,Peru,")
    import_all(director, rows + ["R2,Bo,,2026-01-11,7,Peru,"])
    release_all(director)
    [corrected, deleted, _] = saved_gifts(director) else panic("there are three")
    correct(director, corrected, gift(6, "2026-02-02", place: "Peru", reference: "Other"))
    director.send(Server.gifts.delete(Seen.of(deleted)))
    ann = director.send(Server.donors.list())[0].id
    _ = director.send(Server.gifts.add(deleted.details, ann))

    reader = joined("ann")
    report = reader.send(Server.reports.mine(none))
    undo_newest_import(director)
    expect given(director) == ["Ann <ann@example.com> 5.00", "Bo <> 0.00"]
    expect report.shown is not none and reader.send(Server.reports.mine(none)) == report
  })
}

test "a deleted gift comes back if its row is imported again" {
  play(() => {
    director = director_with_lodwar_wells()
    import_all(director, ann_and_bos_rows)
    director.send(Server.gifts.delete(Seen.of(saved_gifts(director)[2])))
    expect previewed(director, ann_and_bos_rows).counts
      == Counts { added: 1, skipped: 2, total: 50 }
  })
}

test "of an undo and a release at the same moment, only one is saved" {
  play(() => {
    (director, (sam, _)) = (director_with_lodwar_wells(), invited("sam", :staff))
    import_all(sam, ann_and_bos_rows)
    (id, seen) = (newest(sam).id, Seen.of(director.send(Server.releases.preview()).revision))
    replies = simulate(only: [], () => tasks.map_index(2, i => {
      if i == 0 { return director.post_call(Server.releases.release(seen, "")) }
      sam.post_call(Server.imports.undo(id))
    }))

    expect replies.count(reply => reply.status() == 200) == 1
    expect references(sam).size == if replies[0].status() == 200 { 3 } else { 0 }
  })
}

test "an undo is saved whole or not at all, even if the server crashes or its disk fails" {
  set_time_limit(3m)
  play(() => {
    director = director_with_lodwar_wells()
    import_all(director, ann_and_bos_rows)
    id = newest(director).id
    _ = simulate(() => director.post_call(Server.imports.undo(id)))
    expect (references(director).size, given(director).size, newest(director).is_undone) is (
      3,
      2,
      false,
    ) | (0, 0, true)
  })
}

test "a donor can't preview, import, list imports or undo one" {
  play(() => {
    (director, ann) = (director_with_lodwar_wells(), joined("ann"))
    import_all(director, ann_and_bos_rows[..1])
    seen = Seen.of(previewed(director, ann_and_bos_rows).basis)
    expect previewed(ann, ann_and_bos_rows) fails e and e.kind is :forbidden
    expect ann.send(Server.imports.confirm(upload(ann_and_bos_rows), seen)) fails e
      and e.kind is :forbidden
    expect ann.send(Server.imports.list()) fails e and e.kind is :forbidden
    expect ann.send(Server.imports.undo(newest(director).id)) fails e and e.kind is :forbidden
  })
}

// ## Through the page

fn choose(tab: BrowserTab, bytes: [u8], name: Str = "march.csv") {
  tab.add_file(name, "text/csv", bytes)
  tab.type(css("input[type=file]"), name)
}

fn cells(tab: BrowserTab, table: Str) -> List<Text> {
  tab.texts(css("[aria-label='{table}'] tbody td"))
}

test "staff preview a file and confirm it, and its wells are striped until they're released"
    with test_tabs {
  play(() => {
    director = director_with_lodwar_wells()
    tab = director.open_tab("/gifts")
    tab.click("Import gifts")
    choose(tab, csv_of(ann_and_bos_rows))
    expect tab.texts(css(".stats dd")) == ["3", "$3,550", "0", "0", "2"]
    expect cells(tab, "Things to check") == [
      "4",
      "Donor",
      "The row says Mrs A Abara, but its address is that of Ann Abara.",
      "4",
      "Purpose",
      "No project has the purpose “Shcools”.",
    ]
    expect cells(tab, "Rows")[14..] == [
      "4",
      "Added",
      "R3",
      "Ann Abara ann@example.com",
      "Feb 1, 2026",
      "Shcools, anywhere",
      "$50",
    ]
    expect cells(tab, "New donors") == ["Ann Abara", "ann@example.com", "Bo Berg", ""]
    expect given(director).is_empty()

    tab.click("Confirm the import")
    expect references(director) == ["R1", "R2", "R3"] and not tab.is_visible("Confirm the import")
    tab.click("Overview")
    expect tab.texts(css(".outcomes .muted")) == ["2 credited · 1 uncredited"]
    expect tab.count(css(".strip .filled")) == 1 and tab.count(css(".strip .draft")) == 1
    release_all(director)
    tab.reload()
    expect tab.count(css(".strip .filled")) == 1 and tab.count(css(".strip .draft")) == 0
  })
}

test "a file with problems can't be confirmed until it's corrected and chosen again"
    with test_tabs {
  play(() => {
    tab = director_with_lodwar_wells().open_tab("/gifts/import")
    choose(tab, csv_of(ann_and_bos_rows + ["R4,Cy,,01/02/2026,5,,", "R5,Cy,,2026-01-01,1,500,,"]))
    expect cells(tab, "Problems")[..5]
      == ["5", "Received", "Write a real date, like 2026-03-01.", "6", "Whole row"]
    expect not tab.is_visible("Confirm the import")

    choose(tab, csv_of(ann_and_bos_rows))
    expect cells(tab, "Problems").is_empty() and tab.is_visible("Confirm the import")
    tab.click("Cancel")
    expect tab.count(css(".stats")) == 0
  })
}

test "a file that can't be read at all takes the last preview away, and says why" with test_tabs {
  play(() => {
    tab = director_with_lodwar_wells().open_tab("/gifts/import")
    choose(tab, csv_of(ann_and_bos_rows))
    (size, why) = each((2, "isn't a UTF-8 CSV file"), (5_000_001, "can be up to 5 MB"))
    choose(tab, List.filled(size, u8(0xff)), name: "april.csv")
    expect tab.screen().contains(why) and not tab.is_visible("Confirm the import")
  })
}

test "the second to confirm a file is refused, and previews it again" with test_tabs {
  play(() => {
    director = director_with_lodwar_wells()
    tab = invited("sam", :staff).0.open_tab("/gifts/import")
    choose(tab, csv_of(ann_and_bos_rows))
    import_all(director, ann_and_bos_rows)
    tab.click("Confirm the import")
    expect tab.screen().contains("have changed since the preview, so nothing was imported")
    tab.click("Preview it again")
    expect tab.texts(css(".stats dd")) == ["0", "$0", "0", "3", "0"]
    expect tab.is_visible("There's nothing new in this file.")
      and not tab.is_visible("Confirm the import")
  })
}

test "the screen explains each column, and offers a file of the headings" with test_tabs {
  play(() => {
    director = director_with_lodwar_wells()
    tab = director.open_tab("/gifts/import")
    expect tab.texts(css(".column-guide dt")).join(",") == headings
    file = director.get(tab.attribute("Download the headings", "href") else "").body
    expect file == "\u{feff}{headings}\r\n"
    choose(tab, "{file}{ann_and_bos_rows[1]}")
    expect tab.texts(css(".stats dd")) == ["1", "$2,000", "0", "0", "1"]
  })
}

test "staff see each import, and undo one after being asked" with test_tabs {
  play(() => {
    director = director_with_lodwar_wells()
    sam = invited("sam", :staff).0
    tab = sam.open_tab("/gifts/import")
    expect tab.is_visible("Nothing has been imported yet.")
    bo = sam.send(Server.donors.add(DonorDetails { name: "Bo Berg" }))
    _ = sam.send(Server.gifts.add(gift(2_000, "2026-01-10"), bo))
    choose(tab, csv_of(ann_and_bos_rows))
    tab.click("Confirm the import")
    row = cells(tab, "Past imports")
    expect row[..2] == ["march.csv", "sam"] and row[2].starts_with("Mar 1, 2027")
    expect row[3..] == ["2", "1", "0", "1", "$1,550", "Undo"]

    tab.click("Undo march.csv")
    tab.click("Cancel")
    expect references(sam).size == 3
    is_released = each(false, true)
    if is_released { release_all(director) }
    tab.click("Undo march.csv")
    tab.click("Undo the import")
    expect tab.screen().contains("A release has spent from a gift") == is_released
    expect cells(tab, "Past imports")[8] == if is_released { "Undo" } else { "Undone" }
    expect references(sam).size == if is_released { 3 } else { 1 }
  })
}

test "at 1,280 pixels, the past imports and their Undo buttons are inside the margin"
    with test_tabs {
  play(() => {
    tab = director_with_lodwar_wells().open_tab("/gifts/import")
    tab.resize(each(1_280, 1_263), 800)  // A scroll bar can take 17 of them.
    (name, amount) = each(("c.csv", "600"), ("{"all_gifts_".repeat(8)}.csv", "999999999.99"))
    rows = List.filled_by(11, i => "R{i},Cy Chen,cy@example.com,2026-02-01,{amount},,")
    choose(tab, csv_of(rows), name: name)
    tab.click("Confirm the import")

    margin = tab.bounding_box(css("main > header"))
    for target in [css("table"), "Undo {name}"] {
      box = tab.bounding_box(target)
      expect box.x + box.width <= margin.x + margin.width
    }

    tab.click("Undo {name}")
    tab.click("Undo the import")
    badge = tab.bounding_box(css(".badge", text: "Undone"))
    expect badge.x + badge.width <= margin.x + margin.width
  })
}
