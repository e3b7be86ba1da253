# Notes

## Rules that must always hold

### Who may see and do what
- A visitor can only sign in or create an account.
- A donor sees their own released reports, and nothing else. They never see a draft, a gift's reference, another donor's report or another donor's name. README.md gives the limit of the search for names.
- Staff see and enter projects, donors and gifts, import gifts and undo imports, merge donors, and read every report and draft.
- A director does all that staff do. Only a director gives out roles, makes or undoes a pass or a withholding, and releases the reports.

### Money and results
- No gift is spent beyond its amount or outside its restrictions, and no project is paid for beyond its cost.
- The oldest gift is spent first, on the oldest project that it may pay for. Money stays unspent only if there's nothing left that it may pay for.
- No two donors are credited with the same result, and nobody is credited with one that they didn't pay for in full.
- A project's credited and uncredited results add up to its total, in whole numbers.

### Records
- No entry or correction makes two projects the same in title, place and date.
- No two gifts have the same reference, so importing a file again adds nothing.
- An import saves just what was previewed, and never changes a saved donor.
- A merge loses no gift and counts none twice, so the total given stays the same.
- A donor who has gifts is never deleted. One who has a released report, even one in which nothing was spent, is never deleted or merged away.
- A release, an import, an undo and a merge are each saved whole or not at all.

### Releases
- Reports are released all together, and only as the director last saw them.
- No report is released with a match for another donor's name, unless a director has passed that very match.
- A report says just what was saved: its donor's own gifts, payments and result numbers.
- Only a release adds a payment, a credit or a report, and nothing ever changes one. That's so even if an older gift or project is entered later, or someone who is named in a report becomes a donor.

## Other rules

### Matching and crediting
- Of two gifts or two projects with the same date, the one that was entered first is the older. An import enters its rows in order.
- Only a gift's restrictions decide what it may pay for, so it can pay for a project that was finished before it arrived.
- A gift with both a place and a purpose needs a project that meets both. They're compared whole, so a gift for Kenya doesn't match a project in "Turkana, Kenya".
- A restricted gift doesn't go ahead of an older unrestricted one, even if that uses up the only project that it could have paid for.
- A result that several donors paid for between them is credited to nobody. Each is told what they put toward it.
- All of a donor's payments to one project count together, over all releases, so small gifts can add up to a result.
- Results are numbered from 1 in the order that they're credited. A number doesn't point to a particular well on the ground.
- Staff screens count the drafts as well as what has been released. Their bars of money, and the results on the overview and on a project's screen, show the drafts' part in stripes.

### Entries and corrections
- A gift or a project can't be dated in the future, or before 1900. A day has begun once it has anywhere on Earth.
- An amount is from 0.01 to 1,000,000,000, and a project has from 1 to 10,000,000 results.
- A gift or a project can be changed or deleted freely until a release has spent from it or paid for it. To move one gift to another donor, delete it and record it again.
- After that, a project's title, date and description can still change. So can a gift's date and reference, its amount can go down as far as what was spent, and its restrictions can be lifted. The place or purpose of either can be typed another way, though a released project's form doesn't offer those fields.
- Two saved projects that have come to count as the same in title, place and date take any correction that leaves those alone or tells them apart.
- A typed gift needs no reference. References aren't searched for donors' names.

### Importing
- A row is skipped if a saved gift has its reference, whoever that gift is from, and the preview shows that gift's donor.
- Any other row with an email belongs to the donor with that address, or else to a new donor. One without belongs to the donor of that name, or else to a new donor, but it's a problem if that donor has an address or several have the name. Donors added by earlier rows count.
- If that donor has typed gifts that the row can be linked to, the earliest entered is linked. Otherwise the row is added, and follows every rule that a typed gift does.
- Any problem blocks the whole file. Anything that the forms would refuse is one, even in a row that would be skipped. A reference that's repeated in the file is one in each of its rows.
- A row is a problem if it has more cells than row 1, or stops before one of the seven columns, since its cells may have slipped. Nothing is read after a misplaced quotation mark.
- The preview saves nothing. It points out, without blocking, a skipped or linked row whose date, amount or restriction differs from the saved gift's, a row matched by address to a donor with another name, a new donor whose name another has, and an added gift's place or purpose that no project has.
- Confirming is refused if the file, a donor or a gift has changed since the preview, which includes a release spending from a gift. A change to a project doesn't count.
- Staff see each import that added or linked anything. Its counts and total stay as they were on the day, and the total is of the added gifts alone.
- An import can be undone once. That deletes whichever of its added gifts remain, even corrected ones and whoever has them now, and those of its new donors who are left with no gift or report and haven't taken a duplicate's address. It removes no linked reference, and brings back no duplicate.

### Merging
- Staff are first shown each record's name, address, number of gifts and total, and the address that will remain.
- The duplicate's gifts become the kept donor's. Each keeps its date, amount, restriction, reference and place in the order of entry.
- The kept donor's name stays. So does their address, but if they have none they take the duplicate's, whose owner can then read their earlier reports too. A dropped address is free for another donor.
- The kept donor gains the names that were merged into the duplicate, as well as its own. These stay when that donor is renamed, even if the old name was one of them, and go when that donor is deleted, even by undoing an import.
- A merge is refused if the two are one record, or if either record or its gifts aren't as they were when it was shown, which includes a release spending from a gift. A change to another donor or to a project doesn't count.

### Releasing
- A director's release is stopped once if a project, donor, gift, pass or withholding has changed since they opened Releases, or since it last stopped them, whatever it showed in between. That's so even if the change was taken back, or was their own in another tab. An upgrade that changes the rules for matching counts as a change too.
- The passes, withholdings and undoings that they make on that screen don't stop them, and don't hide any other change.

### Reports
- Every report repeats all of a donor's giving so far. They get a new one only if one of their gifts has been recorded, merged in, deleted, spent from, or changed in more than its reference. Typing its place or purpose another way is such a change, and a pass or a withholding isn't.
- No two donors have the same address. Changing one moves all of that donor's reports to the new address.
- An import, a merge and a change of address send no mail. A donor with no address gets none from a release either, and staff print their reports.
- The letter is signed "The director", with no name, since a director may be a donor too.

### Matches for donors' names
- The search covers the letter and every text in a draft. That includes the reader's own name, which is no match for a donor whose recorded name is the very same, down to its capitals and spaces.
- In a script with no capitals, such as Chinese, Thai or Arabic, each letter counts as a word, so the name's letters are enough, even inside a longer word.
- In a name's short form, a letter that's joined to a word, as in O'Brien or Min-A, isn't an initial. Berg-Olsen counts as two words. A name with punctuation inside a word also has the short form that it would have without it, so Dr J.P. Morgan is found as JP Morgan.
- Releases lists each text, donor and name once, with everywhere that the text is. So a text that has two of a donor's names is two matches. The letter's matches are listed once a release has been refused for them.
- A pass covers that exact text, in any field, and that donor under that name. So one that was made for a duplicate doesn't cover the kept donor.
- A withholding covers that exact text as a place, a purpose or what results are called, in every draft and new report, even the named donor's own. The same words as a title, or typed in any other way, are still a match. Staff's records, their spreadsheet of payments and the matching use the real words.
- A pass or a withholding lasts until a director undoes it, even if the donor is renamed or deleted. Staff see each one, with who decided.

### Accounts
- Anyone can create an account, which starts as a donor's. Staff can invite and disable donors. Directors can do so for anyone but themselves, including other directors.
