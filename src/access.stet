// Who may see what. Exports get their rows from these functions, and don't test the user
// themselves. Only the server can supply a `Staff`, and only for staff and directors.
part of state

// ## For staff

pub fn State.all_projects(self, _: Staff) -> Map<Text, Project> { @projects.all().to_map() }

pub fn State.project(self, _: Staff, id: Str) -> Project {
  @projects.get(id) else fail calls.not_found("There's no such project. It may have been deleted.")
}

pub fn State.all_gifts(self, _: Staff) -> Map<Text, Gift> { @gifts.all().to_map() }

pub fn State.gifts_from(self, _: Staff, donor_id: Str) -> Map<Text, Gift> {
  @gifts.all_with_key(it => it.donor, donor_id).to_map()
}

pub fn State.gift(self, _: Staff, id: Str) -> Gift {
  @gifts.get(id) else fail calls.not_found("There's no such gift. It may have been deleted.")
}

pub fn State.all_donors(self, staff: Staff) -> Map<Text, DonorDetails> {
  claim every id: Text { result.get(id) == @details_of(id) }

  var donors = Map<Text, DonorDetails>()
  for row in @donors.all() {
    invariant every id: Text {
      donors.get(id) == if _rest.rows_left().has(id) { none } else { @details_of(id) }
    }

    donors[row.key()] = open_for_staff(staff, row.value()).details
  }

  donors
}

// The names that reports are searched for.
pub fn State.all_names(self, staff: Staff) -> Set<Named> {
  claim every it: Named { result.has(it) == @is_called(it.donor_id, it.name) }

  var names = Set<Named>()
  for row in @donors.all() {
    invariant every it: Named {
      names.has(it) == (not _rest.rows_left().has(it.donor_id) and @is_called(it.donor_id, it.name))
    }

    theirs = open_for_staff(staff, row.value()).names()
    spec before = names
    for done, name in theirs {
      invariant every it: Named {
        names.has(it)
          == (before.has(it)
            or (it.donor_id == row.key() and any own in theirs[..done] { own == it.name }))
      }

      _ = names.add(Named { donor_id: row.key(), name })
    }
  }

  names
}

pub fn State.donor(self, staff: Staff, id: Str) -> DonorDetails { @saved_donor(staff, id).details }

fn State.saved_donor(self, staff: Staff, id: Str) -> Donor {
  stored =
    @donors.get(id) else fail calls.not_found("There's no such donor. They may have been deleted.")
  open_for_staff(staff, stored)
}

// The records as they'd be if the drafts were released now.
pub fn State.books(self, staff: Staff) -> Books {
  claim if @keeps_restrictions() { @may_make_all(result.payments) }

  claim result.release == @releases.size() + 1
  claim every text: Text { result.withheld.has(text) == @has_decided(:withhold(text)) }
  claim every id: Text { result.donors.get(id) == @details_of(id) }
  claim every id: Text {
    result.gifts.get(id)?.donor_id == @gifts.row(id)?.donor_id
      and result.gifts.get(id)?.details == @gifts.row(id)?.details
  }

  // "Oldest first" would mean little if a project could be left out, or given another date.
  claim every id: Text {
    result.projects.get(id)?.details == @projects.row(id)?.details
  }

  var books = Books {
    release: @releases.size() + 1,
    donors: @all_donors(staff),
    projects: @all_projects(staff),
    gifts: @all_gifts(staff),
    payments: @payments.all().values(),
    withheld: @withheld(),
  }

  books.add_draft()
  books
}

// The statements that differ from their donors' last reports, by donor id.
pub fn State.drafts(self, staff: Staff, books: Books) -> Map<Text, Statement> {
  claim every donor_id, draft in result { draft.is_for(donor_id, books) }

  var drafts = statements.for_everyone(books)
  recorded = statements.recorded_gifts(books)
  drafts.retain((donor_id, draft) => {
    newest = @reports.all().under(donor_id).reversed().limit(1).values()
    last_report = newest.first().map(stored => open_for_staff(staff, stored))
    statements.has_news(recorded.get(donor_id) else draft.gifts, last_report)
  })

  drafts
}

pub fn State.all_releases(self, _: Staff) -> Map<Int, Release> { @releases.all().to_map() }

pub fn State.all_imports(self, _: Staff) -> Map<Text, Import> { @imports.all().to_map() }

pub fn State.all_rulings(self, _: Staff) -> Map<Text, Ruling> { @rulings.all().to_map() }

pub fn State.passed(self, _: Staff) -> Set<Match> {
  claim every it: Match { result.has(it) == @has_decided(:pass(it)) }

  var passed = Set<Match>()
  rulings = @rulings.all().to_map()
  for _, ruling in rulings {
    invariant every it: Match {
      passed.has(it) == any id: Text {
        not _rest.has(id) and @rulings.row(id)?.decision == :pass(it)
      }
    }

    if ruling.decision is :pass(it) { _ = passed.add(it) }
  }

  passed
}

fn State.withheld(self) -> Set<Text> {
  claim every text: Text { result.has(text) == @has_decided(:withhold(text)) }

  var withheld = Set<Text>()
  rulings = @rulings.all().to_map()
  for _, ruling in rulings {
    invariant every it: Text {
      withheld.has(it) == any id: Text {
        not _rest.has(id) and @rulings.row(id)?.decision == :withhold(it)
      }
    }

    if ruling.decision is :withhold(text) { _ = withheld.add(text) }
  }

  withheld
}

pub fn may_release(rank: Int) -> Bool { rank >= Role.director.rank() }

pub fn check_may_rule(rank: Int) {
  if not may_release(rank) {
    fail calls.forbidden("Only a director can decide about a match.")
  }
}

// Staff may look inside any donor's rows.
pub fn open_for_staff<T: Copy + Owned>(_: Staff, stored: Private<T>) -> T {
  stored.read(private_rows.read_as(stored.owner)) else panic("that's the row's owner")
}

// ## Reports

// The right to read one donor's released reports. Only the two functions below can make one.
pub check Folder { reader: Reader }

// An account's address has been confirmed by mail, so it says which donor the user is.
pub fn State.own_folder(self, accounts: members.Members, user: User) -> Folder? {
  claim if result is some(folder) { @is_donor(accounts, user, folder.reader.owner) }
  claim every id: Text {
    if @is_donor(accounts, user, id) { result?.reader.owner == id }
  }

  member = try accounts.get(user.id)
  donor_id = try @donor_id_for(member.name.lower_ascii())
  Folder { reader: private_rows.read_as(donor_id) }
}

pub fn folder_for_staff(_: Staff, donor_id: Str) -> Folder {
  Folder { reader: private_rows.read_as(donor_id) }
}

fn State.donor_id_for(self, address: Str) -> Text? {
  claim if result is some(id) { @has_address(id, address) }
  claim every id: Text {
    if @has_address(id, address) { result == id }
  }

  @donors.find(it => it.email, address).map(found => found.0)
}

// The releases that have a report in this folder, newest first.
pub fn State.issues_in(self, folder: Folder) -> List<Issue> {
  claim every issue in result {
    @reports.row((folder.reader.owner, issue.number)) is not none
      and @releases.row(issue.number)?.at == issue.at
  }

  claim every number: Int {
    @reports.row((folder.reader.owner, number)) is none
      or any issue in result { issue.number == number }
  }

  claim every j in 0..result.size {
    every i in 0..j { result[i].number > result[j].number }
  }

  keys = @reports.keys_in(:under(folder.reader.owner))
  prove every j in 0..keys.size {
    every i in 0..j { keys[i].1 < keys[j].1 }
  }

  var issues = List<Issue>()
  for done, (_, number) in keys {
    invariant issues.size == done and every i in 0..done {
      issues[i].number == keys[i].1 and @releases.row(keys[i].1)?.at == issues[i].at
    }

    issues.push(Issue { number, at: @release(number).at })
  }

  issues.reversed()
}

pub fn State.report(self, folder: Folder, number: Int) -> ShownReport? {
  claim if result is not none {
    @reports.row((folder.reader.owner, number))?.owner == folder.reader.owner
  }

  stored = try @reports.get((folder.reader.owner, number))
  statement = @statement_in(try stored.read(folder.reader), number)
  Release { at, letter, .. } = @release(number)
  ShownReport { issue: Issue { number, at }, letter, statement }
}

fn State.statement_in(self, report: Report, release: Int) -> Statement {
  // Each saved line follows those that the statement has, with its project as it was described.
  spec own = report.statement.projects
  claim identical(result, Statement { ..report.statement, projects: result.projects })
  claim result.projects.size == own.size + report.lines.size
  claim every i in 0..result.projects.size {
    if i < own.size {
      identical(result.projects[i], own[i])
    } else {
      line = report.lines[i - own.size]
      @descriptions.row((release, line.project_id)) is some(it)
        and identical(result.projects[i], line.about(it.details))
    }
  }

  lines = report.lines.map(line => {
    key = (release, line.project_id)
    line.about(@descriptions.get(key)?.details else panic("it was saved with the report"))
  })

  Statement { ..report.statement, projects: report.statement.projects + lines }
}

fn State.release(self, number: Int) -> Release {
  @releases.get(number) else panic("a report is saved with its release")
}

// ## For the claims

spec fn State.donor_row(self, id: Str) -> Donor? {
  stored = try @donors.row(id)
  stored.read(private_rows.read_as(stored.owner))
}

spec fn State.details_of(self, donor_id: Str) -> DonorDetails? { @donor_row(donor_id)?.details }

// It's the donor's recorded name, or one that was merged into them.
spec fn State.is_called(self, donor_id: Text, name: Text) -> Bool {
  @donor_row(donor_id) is some(donor)
    and (donor.details.name == name or any it in donor.merged_names { it == name })
}

spec fn State.has_address(self, donor_id: Str, address: Str) -> Bool {
  @details_of(donor_id)?.email is some(email) and "{email.local_part}@{email.domain}" == address
}

// The user's account has the address that staff have for this donor.
spec fn State.is_donor(self, accounts: members.Members, user: User, donor_id: Str) -> Bool {
  accounts.get(user.id) is some(member) and @has_address(donor_id, member.name.lower_ascii())
}

spec fn State.has_decided(self, decision: Decision) -> Bool {
  any id: Text { @rulings.row(id)?.decision == decision }
}
