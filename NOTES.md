# Notes

## Open questions for the owner
1. **Who gets a well that several donors paid for between them?** Nobody, for now. A donor is credited only with the whole results that their own money covers, and is told what they put toward another. Rounding up for one of them would credit more results, but would tell that donor something untrue.
2. **May a gift pay for a project that was finished before the gift arrived?** Yes, for now. Only a gift's restrictions decide what it may pay for, and dates only decide the order.
3. **Should restricted gifts go ahead of older unrestricted ones?** They don't, since the brief says oldest first. So an old unrestricted gift can use up the only project that a newer restricted gift could have paid for, and the newer one then waits.
4. **How is a mistake put right once it has been released?** Spending that has been released can't be undone, since its results would then go to a second donor. The corrections that are still possible are under "Other rules".

## Rules that must always hold

### Who may see and do what
- A visitor can only sign in or create an account.
- A donor sees their own released reports, and nothing else. They never see a draft, another donor's report or another donor's name.
- Staff see and enter projects, donors and gifts, and read every report and draft. They can't release anything.
- A director does all that staff do, gives out roles, and releases the reports.

### Money
- No gift is spent beyond its amount.
- No gift is spent outside its restrictions.
- No project is paid for beyond its cost.
- The oldest gift is spent first, on the oldest project that it may pay for. Money stays unspent only if there's nothing left that it may pay for.

### Results
- No two donors are credited with the same result.
- A project's credited and uncredited results add up to its total, in whole numbers.
- Nobody is credited with a result that they didn't pay for in full.

### Releases
- Reports are released all together or not at all, and only as the director last saw them.
- What has been released never changes, even if an older gift or project is entered later.
