# Notes

## Open questions for the owner
- **Should Turkish capitals count as capitals in places, purposes and titles?** The ticket says that capitals are ignored and that accents count. For now İ and ı count as other letters than I and i, so a gift for "TÜRKİYE" isn't spent in "Türkiye". Pairing them would also make "Kır" and "Kir" one place, and couldn't be taken back once a payment relied on it.

## Rules that must always hold

### Who may see and do what
- A visitor can only sign in or create an account.
- A donor sees their own released reports, and nothing else. They never see a draft, another donor's report or another donor's name. README.md gives the limit of the search for names.
- Staff see and enter projects, donors and gifts, import gifts and undo imports, merge donors, and read every report and draft. They can't release anything.
- A director does all that staff do, gives out roles, passes or withholds matches, and releases the reports.

### Money
- No gift is spent beyond its amount.
- No gift is spent outside its restrictions.
- No project is paid for beyond its cost.
- The oldest gift is spent first, on the oldest project that it may pay for. Money stays unspent only if there's nothing left that it may pay for.

### References and imports
- No two gifts have the same reference, ignoring capitals and extra spaces, so importing a file again adds nothing.
- Donors are never sent a reference, and changing one gives nobody a new report.
- An import or an undo is saved whole or not at all, and never changes a released payment, credit or report.
- An import saves just what was previewed, and never changes a saved donor.

### Merges
- A merge loses no gift and counts none twice, so the total given stays the same.
- A merge is saved whole or not at all, and never changes a released payment, credit or report.
- A record that has a released report is never merged away, so two that both have reports stay apart.

### Results
- No two donors are credited with the same result.
- A project's credited and uncredited results add up to its total, in whole numbers.
- Nobody is credited with a result that they didn't pay for in full.
- No entry or correction makes two projects the same in title, place and date. README.md says which titles and places count as the same.

### Releases
- Reports are released all together or not at all, and only as the director last saw them.
- No report is released with a match for another donor's name, unless a director has passed that very match.
- Only a director makes or undoes a pass or a withholding. That never changes a payment, a credit or a released report.
- A report says just what was saved: its donor's own gifts, payments and result numbers.
- What has been released never changes, even if an older gift or project is entered later.

## Other rules

### Matching and crediting
- Of two gifts or two projects with the same date, the one that was entered first is the older.
- A gift with both a place and a purpose needs a project that meets both. They're compared whole, by the rule in README.md, so a gift for Kenya doesn't match a project in "Turkana, Kenya".
- Only a gift's restrictions decide what it may pay for, so it can pay for a project that was finished before it arrived.
- A restricted gift doesn't go ahead of an older unrestricted one, even if that uses up the only project that it could have paid for.
- A result that several donors paid for between them is credited to nobody. Each is told what they put toward it.
- All of a donor's payments to one project count together, over all releases, so small gifts can add up to a result.
- Results are numbered from 1 in the order that they're credited. A number doesn't point to a particular well on the ground.
- Staff screens count the drafts as well as what has been released. Their bars of money, and the results on the overview and on a project's screen, show the drafts' part in stripes.

### Entries and corrections
- A gift or a project can't be dated in the future, or before 1900. A day has begun once it has anywhere on Earth.
- An amount is from 0.01 to 1,000,000,000, and a project has from 1 to 10,000,000 results.
- A gift or a project can be changed or deleted freely until a release has spent from it or paid for it. To move one gift to another donor, delete it and record it again.
- Spending that has been released can't be undone. But a project's title, date and description can still change. A gift's date can, its amount can go down as far as what was spent, and its restrictions can be lifted. A spent gift's place or purpose can also be typed another way, which gives its donor a new report. The same is accepted for a released project, though its form doesn't offer those fields.
- Two projects that are already saved, and have come to count as the same in title, place and date, still count as two, and take any correction that leaves those alone or tells them apart.
- A donor who has gifts or reports can't be deleted.
- A gift may have a reference of up to 60 characters, which can be changed or removed even after the gift is spent. Deleting the gift frees it. References aren't searched for donors' names.

### Importing
README.md gives the file's form and limits.
- Rows are taken in order, which is their order of entry. A row is skipped if a saved gift has its reference, whoever that gift is from, and the preview shows that gift's donor.
- Any other row with an email belongs to the donor with that address, or else to a new donor. One without belongs to the donor of that name, or else to a new donor, but it's a problem if that donor has an address or several have the name. Donors added by earlier rows count. Headings and names are compared ignoring capitals and extra spaces.
- If that donor has a gift with the same date and amount and no reference, the earliest entered such gift gets the row's reference, and nothing else changes. Otherwise the gift is added, and follows every rule that a typed one does.
- Any problem blocks the whole file. Anything that the forms would refuse is one, even in a row that would be skipped. A reference that's repeated in the file is one in each of its rows.
- A row is a problem if it has more cells than row 1, or stops before one of the seven columns, since its cells may have slipped. Nothing is read after a misplaced quotation mark.
- The preview saves nothing. It points out, without blocking, a skipped or linked row whose date, amount or restriction differs from the saved gift's, a row matched by address to a donor with another name, a new donor whose name another has, and an added gift's place or purpose that no project has. Places and purposes are compared there as they are in matching.
- Confirming is refused if the file, a donor or a gift has changed since the preview, which includes a release spending from a gift. A change to a project doesn't count. It sends no mail.
- Staff see each import that added or linked anything. Its counts and total stay as they were on the day, and the total is of the added gifts alone.
- Any of the staff can undo an import, once. That deletes whichever of its added gifts remain, even corrected ones and whoever has them now, and those of its new donors who are left with no gift or report. Linked references stay. It's refused if a release has spent from any gift that the import added.
- An undo brings back no duplicate, and takes away no address that a merge gave. So a new donor who has taken a duplicate's address stays, even with no gifts.

### Merging
- Any of the staff can merge a record, the duplicate, into another donor, who is kept. They're first shown each one's name, address, number of gifts and total, and the address that will remain. It can't be undone, and sends no mail.
- The duplicate's gifts become the kept donor's, and count with theirs toward whole results. Each keeps its date, amount, restriction, reference and place in the order of entry. Two that look alike both stay.
- The kept donor's name stays. So does their address, but if they have none they take the duplicate's, whose owner can then read their earlier reports too.
- The duplicate is deleted, and a dropped address is free for another donor. Imports no longer know its name, and a pass that was made for it doesn't cover the kept donor.
- The duplicate's name, and any that were merged into it, become other names of the kept donor. The search treats each as it does a recorded name. They stay when that donor is renamed, even if the old name was one of them, and go when that donor is deleted, even by undoing an import. A name that a rename replaces is otherwise forgotten.
- A merge is refused if the two are one record, or if the duplicate has a released report, even one in which nothing was spent.
- It's also refused if either record or its gifts aren't as they were when it was shown, which includes a release spending from a gift. A change to another donor or to a project doesn't count.

### Releasing
- A director's release is stopped once if a project, donor, gift, pass or withholding has changed since they opened Releases, or since it last stopped them, whatever it showed in between. That's so even if the change was taken back, or was their own in another tab. An upgrade that changes the rules for matching counts as a change too.
- The passes, withholdings and undoings that they make on that screen don't stop them, and don't hide any other change.

### Reports
- Every report repeats all of a donor's giving so far. They get a new one only if one of their gifts has been recorded, merged in, deleted, spent from, or changed in more than its reference.
- A donor's reports can be read by whoever has confirmed the address that staff have for that donor, even if it was mistyped. Changing it moves all of their reports to the new address, and sends no mail. No two donors have the same address.
- A donor with no address gets no mail, and staff print their reports.
- A release is held back while the letter, or any text in one donor's draft, has another donor's name in it as separate words. README.md says which spellings count. In a script with no capitals, such as Chinese, Thai or Arabic, each letter counts as a word, so the name's letters are enough, even inside a longer word.
- A donor's own name is searched too, except for donors whose recorded name is the very same, down to its capitals and spaces.
- In a name's short form, a letter that's joined to a word, as in O'Brien or Min-A, isn't an initial. Berg-Olsen counts as two words. A name with punctuation inside a word also has the short form that it would have without it, so Dr J.P. Morgan is found as JP Morgan.
- A released report stays as it is if someone who is named in it becomes a donor.
- The letter is signed "The director", with no name, since a director may be a donor too.

### Matches
- The release screen lists each text, donor and name once, with everywhere that the text is. So a text that has two of a donor's names is two matches. The letter's matches are listed once a release has been refused for them.
- A director can pass a match, as not meaning that donor. A pass covers that exact text, in any field, and that donor under that name.
- Where a match is a place, a purpose or what results are called, a director can withhold it. That exact text then reads "(withheld)" in those fields of every draft and new report, even the named donor's own. The same words as a title, or typed in any other way, are still a match. Staff's records and the matching keep the real words.
- A pass or a withholding lasts until a director undoes it, even if the donor is renamed or deleted. Staff see each one, with who decided.
- Making or undoing one gives nobody a new report. It counts as a change to the drafts, except on the screen where it was done.

### Accounts
- Anyone can create an account, which starts as a donor's. Staff can invite and disable donors. Directors can do so for anyone but themselves, including other directors.
