# Reviews

## 2027-01-09, of 3949c2f

### What was tried
The built server over HTTP, and the page in scenes in Chromium. Unless it says otherwise, the project below is "Lodwar wells", which costs 3,000 for 3 wells.

- **Names:** about 30 donors' names against texts that differ in punctuation, accents, script, titles or order.
- **Files:** a byte-order mark, UTF-16, each line ending, a file cut short, one file inside another, stray quotes, odd amounts and invisible characters.
- **Callers:** a visitor and a donor calling staff's queries, four rival merges at once (20 times), and a kill and restart.
- **The page:** namesakes in the picker, odd amounts, a double click, a colleague's change during an edit, a merge or a release, and printing a report of 70 gifts.
- **Size:** a release to 80,000 donors (8 s), one donor with 60,000 gifts (0.2 s), and 3,000 monthly donors until a release was refused.

No wrong sum, lost gift or access to another donor's report was found, apart from the documented gaps below.

### Bugs, worst first

**1. A director can release a draft that changed after they read it, with no warning.**
- *Input:* Ann Abara gives 1,000, and Bo Berg is a donor too. A director opens Releases, reads Ann's draft, closes it and stays on that screen. A colleague sets the project's description to "With thanks to Bo Berg", which is a match, and a minute later rewords it as "With thanks to Mr Berg". A minute after that, the director presses "Release 1 report" and then "Release".
- *Right answer:* the director is stopped and told that the drafts have changed, since NOTES.md says that reports are released "only as the director last saw them". That does happen if the first wording is "With thanks to all".
- *What it did:* it released at once. The screen read exactly as it had before the edits, and Ann's permanent report says "With thanks to Mr Berg", which the director never saw. Money gets through in the same way: when Ann had given 9,000, a new project called "Bo Berg well" and then renamed had 1,000 more of her gift spent, and the director wasn't stopped.

**2. Another donor's name is released if it differs only by punctuation inside a word.**
- *Input:* the donors "St Mary's School", "Kings College", "Acme U.K. Ltd", "JP Morgan" and "Pat O'Brien" each give 10, and Ann Abara gives 1,000 before them. The project is titled "The St Marys School well", and its description is "Thanks to Acme UK Ltd, J.P. Morgan and Pat OBrien. King's College too". A director releases.
- *Right answer:* five matches hold the release back. SPEC.md says that donors never see another donor's name, README.md says that the search "ignores capitals, accents and punctuation", and nothing but punctuation differs.
- *What it did:* it listed no match and released, and Ann signed in and was sent all five names. In a letter it also misses "MaryJane Smith" for "Mary-Jane Smith", "IBM" for "I.B.M.", and "I.B.M." for "IBM".

**3. A long name pushes the Gifts table's Edit buttons out of view (minor).**
- *Input:* import `R1,Alexandra Montgomery-Featherstone,,2026-01-10,"12,500.50",Kenya,Schools`, and open Gifts in a window 1,280 pixels wide.
- *Right answer:* both of the row's buttons are whole and inside the margin, as the owner asked for the table of past imports.
- *What it did:* the margin is at 1,240 pixels, but Delete starts at 1,243 and Edit at 1,273, where the table clips it. On a page of such gifts, only the Delete buttons show.

### For the owner to decide
README.md or NOTES.md names or allows each of these. Each was seen, and could hurt someone.

1. **A merge lets the duplicate's name out.** "With thanks to Mary Jones" held a release back. Once Mary Jones was merged into Mary Smith, it went to Ann, and the merge gave no warning.
2. **The search misses common ways of naming someone:** "Bo Berg" for a donor recorded as "Mr and Mrs Bo Berg" (though not "Mr & Mrs Bo Berg"), "Ann and Bo Berg" for "Ann & Bo Berg", and "Berg, Bo" for "Bo Berg".
3. **A reused reference loses a gift.** With Bo's 50 saved as 1001, Cy's row for 50 on the same day as 1001 is skipped, with nothing under "Things to check".
4. **A gift can be counted twice.** With 007 saved, the same row as 7, or as 007 with an invisible character after it, is added with no remark. And a gift of 600 that's typed for a donor with no address, imported with one, and then merged, counts as 1,200.
5. **Undoing an import deletes a gift that a later file also had,** though that later import still stands.
6. **One well can be entered twice.** "Lodwar wells." and "Lodwar wells" with an invisible character after it are both accepted beside "Lodwar wells", for the same place and date.
7. **A mistyped address gives the reports to a stranger.** Ann was recorded as anne@example.com, and its owner joined and read her report.
8. **Two records that both have reports can never be merged,** so that donor's giving stays split. This is the open question in NOTES.md.
9. **Releases stop in the sixth year** for 3,000 monthly donors. The 65th was refused with "ask for less at once", which a director can't do, and the cure in README.md needs a new build.
10. **Namesakes can need hundreds of passes.** With 200 donors called "Anonymous" and 200 called "anonymous", each with an address, a release has 400 matches, to be passed or corrected one at a time.

No document names this one: **the donor picker stops at 20 names, and doesn't say so.** Typing "Li" doesn't offer the donor Li if 20 Julias sort first, and more letters can't narrow it. Typing "Li (" does find her, but nothing tells staff that.

## 2027-01-09, a second review, of 3829773

### What was tried
What the review above left out, on the built server over HTTP and on the page in scenes. "Lodwar wells" is as above.

- **Places:** gifts and projects whose places look alike, but differ in spaces, capitals or invisible characters.
- **Accounts:** staff inviting over a director's invitation, an invited or disabled person joining, two directors disabling each other at once, a new ADMIN_EMAIL, and 16 odd addresses.
- **Mail:** a release to 1,000 donors through a relay that refused or put off 200 of them, with a kill midway. All of the other 800 were mailed, and two mails went twice.
- **Upgrades:** data saved by the builds of d88bf2c, c3b6e00 and d79d862. Their reports read the same afterward, and the next release worked.
- **The page:** amounts typed in six languages and regions, far time zones, a lost reply, a phone, being demoted with a screen open, and releasing from a tab that was hidden, offline or left for hours.
- **Figures:** the largest and smallest amounts and counts, and formulas in the spreadsheet of payments.
- **Size:** 1,000 to 50,000 monthly donors who go on paying for one project.

### Bugs, worst first

**1. An extra space in a gift's place sends its wells to another donor.**
- *Input:* "Lodwar wells" is in "South Sudan". Record 3,000 from Ann Abara on 2026-01-10, only in `South  Sudan`, typed with two spaces. Bo Berg gives 3,000 on 2026-02-10, unrestricted. A director releases.
- *Right answer:* Ann's gift is the oldest that may pay, so she has all three wells. The screens show both places as "South Sudan", and the app takes them for one place elsewhere: it refuses a second "Lodwar wells" in `South  Sudan` as already entered.
- *What it did:* it saved the gift with no remark, and credited Bo with wells 1 to 3, which can't be undone. Ann's report says "Your money is waiting for the right project" above "Any work in South Sudan". The drafts go the same way for a no-break space, for "Kenya" with an invisible character before or after it, and for "Côte d’Ivoire" against "Côte d'Ivoire". An import's preview does remark that no project has the place.

**2. Releases stop once many donors go on paying for one project.**
- *Input:* enter "School meals", which costs 5,000,000 for 2,500,000 meals. Import a gift of 20 from each of 50,000 donors, in five files, and release. Import a second gift of 20 from each, and release again.
- *Right answer:* it's released in about a second. The first release took 1.0 s, and the second takes 1.2 s if each month's gifts have a project of their own. These 100,000 gifts are half of the 200,000 that README.md reports.
- *What it did:* after 10 s it refused with "this needs more CPU time than a request's limit of 10000 ms: nothing was saved, so ask for less at once", and did so again on a retry. A director can't ask for less, so nobody gets a report. README.md only tells of a limit on memory. With 30,000 donors the third or fourth release was refused, and with 10,000 the 16th or 17th.

**3. Turkish capitals make a different project, so the same wells are credited twice (rare).**
- *Input:* enter "İzmir wells" in "Türkiye", and then "İZMİR WELLS" in "TÜRKİYE", each with the date, cost and wells of "Lodwar wells". Ann and Bo each give 3,000.
- *Right answer:* the second project is refused. Only capitals differ, and NOTES.md says that they're ignored, both here and in matching.
- *What it did:* it saved both, and Ann's and Bo's drafts each had 3 wells. Likewise a gift for "TÜRKİYE" isn't spent in "Türkiye", nor one for "DİYARBAKIR" in "Diyarbakır".

**The first review's bug 1 also has a commoner way in,** which its fix should be tried on. With a donor called "Lodwar", the title is a match from the start. A director reads Ann's draft, a colleague then sets the description to "Unchecked", and a minute later the director passes the match and releases. They weren't stopped, and Ann's report says "Unchecked".

### For the owner to decide
README.md or NOTES.md names or allows each of these. Each was seen, and could hurt someone.

1. **A mistyped cost goes on taking gifts.** "Lodwar wells" was entered at 30,000, and a release paid 1,000 of it. It then couldn't be corrected or deleted, and Bo's later 10,000 was all drafted to it, for one well. Nothing closes a project or leaves it out of a release.
2. **A restriction that's cleared by mistake can't be put back.** Ann gave 9,000 for Kenya, and a release spent 3,000. Once the place was cleared, restoring it was refused, though nothing more had been released. Her draft spent the other 6,000 in Nepal.
3. **A name that slips out can't be taken back.** "With thanks to B. Berg" was released to Ann. Taking it out of the project left "nothing new to report", and her newest report still has it.
4. **An import makes one donor of two namesakes with no address.** Two rows of 600 from "John Smith" became one donor with a well, with nothing under "Things to check".
5. **Linking drops a row's restriction.** A row for Peru was linked to a typed gift that had none, and the draft spent it in Kenya. The preview does point out the difference.

No document names these two:
- **After a release, nothing lists the reports to print.** The drafts mark each donor who has no address, but that list goes with the release, and Donors doesn't say who got a new report.
- **A colleague's new gift can close an open edit.** With the last of a page's 25 gifts being edited, one newer gift pushed it off the page and its dialog closed. A notice did quote what had been typed.
