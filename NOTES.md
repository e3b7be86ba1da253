# Notes

## Open questions for the owner
Settle 5 to 9 before real reports go out. Each lets through something that the brief forbids, and a released report can't be changed.

1. **Who gets a well that several donors paid for between them?** Nobody, for now. A donor is credited only with the whole results that their own money covers, and is told what they put toward another. Rounding up for one of them would credit more results, but would tell that donor something untrue.
2. **May a gift pay for a project that was finished before the gift arrived?** Yes, for now. Only a gift's restrictions decide what it may pay for, and dates only decide the order.
3. **Should restricted gifts go ahead of older unrestricted ones?** They don't, since the brief says oldest first. So an old unrestricted gift can use up the only project that a newer restricted gift could have paid for, and the newer one then waits.
4. **How is a mistake put right once it has been released?** Spending that has been released can't be undone, since its results would then go to a second donor. The corrections that are still possible are under "Other rules".
5. **May a donor's own name have another donor's in it?** Yes, for now. It's the one text in a report that isn't searched, or John Smith Jr. would hold up every release while John Smith is a donor too. So staff mustn't put a note such as "widow of Bo Berg" in a name. The alternative is to have the director approve each such name.
6. **How close to a donor's name may a text come?** For now, only the whole name as it's recorded holds a release back. So "The Bo Berg well" goes out if he's recorded as "Dr Bo Berg", "Bo A. Berg" or "Berg, Bo", and so do "#BoBerg", "Bo Bergs" and a surname alone. The search also stops innocent texts, as for a donor called Wells. The only way past that is to record a fuller name, which ends the search for the shorter one. The alternative is to warn of near matches too, and let the director pass each one.
7. **What if someone who is named in a released report becomes a donor?** The report stays as it is, with their name. If the name is in a paid project's place, purpose or results, which can't be reworded, then every later release with that project is held back until the donor is renamed. The alternatives are to let a director blank out a name in released reports, and to let those fields be reworded.
8. **Should the same project be accepted twice?** It is, for now, since two real ones can look alike. So if three staff each enter the same well, three donors are each told that it's theirs alone. The alternative is to refuse a project with another's title, place and date, or to ask for a reference number.
9. **Is an address that staff typed enough to open a donor's reports?** Yes, for now. If it's mistyped, whoever has that address is invited to sign in, and can read the donor's name and gifts. The alternative is a code that the donor gets some other way, such as by post.
10. **Should every report repeat all of a donor's giving?** It does, so each release saves more than the last, and README.md says how far that goes. The alternative is to list only what's new, with the totals.

## Rules that must always hold

### Who may see and do what
- A visitor can only sign in or create an account.
- A donor sees their own released reports, and nothing else. They never see a draft, another donor's report or another donor's name.
- Staff see and enter projects, donors and gifts, and read every report and draft. They can't release anything.
- A director does all that staff do, gives out roles, and releases the reports.

### Money
- No gift is spent beyond its amount.
- No gift is spent outside its restrictions.
- No project is paid for beyond its cost.
- The oldest gift is spent first, on the oldest project that it may pay for. Money stays unspent only if there's nothing left that it may pay for.

### Results
- No two donors are credited with the same result.
- A project's credited and uncredited results add up to its total, in whole numbers.
- Nobody is credited with a result that they didn't pay for in full.

### Releases
- Reports are released all together or not at all, and only as the director last saw them.
- A report says just what was saved: its donor's own gifts, payments and result numbers.
- What has been released never changes, even if an older gift or project is entered later.

## Other rules

### Matching and crediting
- Of two gifts or two projects with the same date, the one that was entered first is the older.
- A gift with both a place and a purpose needs a project that meets both. They're compared whole, ignoring capitals, so a gift for Kenya doesn't match a project in "Turkana, Kenya".
- All of a donor's payments to one project count together, over all releases, so small gifts can add up to a result.
- Results are numbered from 1 in the order that they're credited. A number doesn't point to a particular well on the ground.
- Staff screens count the drafts as well as what has been released, and show the drafts' part in stripes.

### Entries and corrections
- A gift or a project can't be dated in the future, or before 1900. A day has begun once it has anywhere on Earth.
- An amount is from 0.01 to 1,000,000,000, and a project has from 1 to 10,000,000 results.
- A gift or a project can be changed or deleted freely until a release has spent from it or paid for it. To move a gift to another donor, delete it and record it again.
- After that, a project's title, date and description can still change. A gift's date can, its amount can go down as far as what was spent, and its restrictions can be lifted.
- A donor who has gifts or reports can't be deleted.

### Reports
- A report covers all of a donor's giving so far. They get a new one only if one of their gifts has been recorded, changed, deleted or spent from.
- A donor's reports can be read by whoever has confirmed the address that staff have for that donor. Changing it moves all of their reports to the new address, and sends no mail. No two donors have the same address.
- A donor with no address gets no mail, and staff print their reports.
- A release is held back while the letter, or a project or a gift's restriction in one donor's draft, has another donor's whole name in it as separate words. In a script with no capitals, such as Chinese, Thai or Arabic, the name's letters are enough, even inside a longer word.
- The letter is signed "The director", with no name, since a director may be a donor too.

### Accounts
- Anyone can create an account, which starts as a donor's. Staff can invite and disable donors. Directors can do so for anyone but themselves, including other directors.
