# Reviews

## 2027-01-09, of 3949c2f

### What was tried
The built server over HTTP, and the page in scenes in Chromium. Unless it says otherwise, the project below is "Lodwar wells", which costs 3,000 for 3 wells.

- **Names:** about 30 donors' names against texts that differ in punctuation, accents, script, titles or order.
- **Files:** a byte-order mark, UTF-16, each line ending, a file cut short, one file inside another, stray quotes, odd amounts and invisible characters.
- **Callers:** a visitor and a donor calling staff's queries, four rival merges at once (20 times), and a kill and restart.
- **The page:** namesakes in the picker, odd amounts, a double click, a colleague's change during an edit, a merge or a release, and printing a report of 70 gifts.
- **Size:** a release to 80,000 donors (8 s), one donor with 60,000 gifts (0.2 s), and 3,000 monthly donors until a release was refused.

No wrong sum, lost gift or access to another donor's report was found, apart from the documented gaps below.

### Bugs, worst first

**1. A director can release a draft that changed after they read it, with no warning.**
- *Input:* Ann Abara gives 1,000, and Bo Berg is a donor too. A director opens Releases, reads Ann's draft, closes it and stays on that screen. A colleague sets the project's description to "With thanks to Bo Berg", which is a match, and a minute later rewords it as "With thanks to Mr Berg". A minute after that, the director presses "Release 1 report" and then "Release".
- *Right answer:* the director is stopped and told that the drafts have changed, since NOTES.md says that reports are released "only as the director last saw them". That does happen if the first wording is "With thanks to all".
- *What it did:* it released at once. The screen read exactly as it had before the edits, and Ann's permanent report says "With thanks to Mr Berg", which the director never saw. Money gets through in the same way: when Ann had given 9,000, a new project called "Bo Berg well" and then renamed had 1,000 more of her gift spent, and the director wasn't stopped.

**2. Another donor's name is released if it differs only by punctuation inside a word.**
- *Input:* the donors "St Mary's School", "Kings College", "Acme U.K. Ltd", "JP Morgan" and "Pat O'Brien" each give 10, and Ann Abara gives 1,000 before them. The project is titled "The St Marys School well", and its description is "Thanks to Acme UK Ltd, J.P. Morgan and Pat OBrien. King's College too". A director releases.
- *Right answer:* five matches hold the release back. SPEC.md says that donors never see another donor's name, README.md says that the search "ignores capitals, accents and punctuation", and nothing but punctuation differs.
- *What it did:* it listed no match and released, and Ann signed in and was sent all five names. In a letter it also misses "MaryJane Smith" for "Mary-Jane Smith", "IBM" for "I.B.M.", and "I.B.M." for "IBM".

**3. A long name pushes the Gifts table's Edit buttons out of view (minor).**
- *Input:* import `R1,Alexandra Montgomery-Featherstone,,2026-01-10,"12,500.50",Kenya,Schools`, and open Gifts in a window 1,280 pixels wide.
- *Right answer:* both of the row's buttons are whole and inside the margin, as the owner asked for the table of past imports.
- *What it did:* the margin is at 1,240 pixels, but Delete starts at 1,243 and Edit at 1,273, where the table clips it. On a page of such gifts, only the Delete buttons show.

### For the owner to decide
README.md or NOTES.md names or allows each of these. Each was seen, and could hurt someone.

1. **A merge lets the duplicate's name out.** "With thanks to Mary Jones" held a release back. Once Mary Jones was merged into Mary Smith, it went to Ann, and the merge gave no warning.
2. **The search misses common ways of naming someone:** "Bo Berg" for a donor recorded as "Mr and Mrs Bo Berg" (though not "Mr & Mrs Bo Berg"), "Ann and Bo Berg" for "Ann & Bo Berg", and "Berg, Bo" for "Bo Berg".
3. **A reused reference loses a gift.** With Bo's 50 saved as 1001, Cy's row for 50 on the same day as 1001 is skipped, with nothing under "Things to check".
4. **A gift can be counted twice.** With 007 saved, the same row as 7, or as 007 with an invisible character after it, is added with no remark. And a gift of 600 that's typed for a donor with no address, imported with one, and then merged, counts as 1,200.
5. **Undoing an import deletes a gift that a later file also had,** though that later import still stands.
6. **One well can be entered twice.** "Lodwar wells." and "Lodwar wells" with an invisible character after it are both accepted beside "Lodwar wells", for the same place and date.
7. **A mistyped address gives the reports to a stranger.** Ann was recorded as anne@example.com, and its owner joined and read her report.
8. **Two records that both have reports can never be merged,** so that donor's giving stays split. This is the open question in NOTES.md.
9. **Releases stop in the sixth year** for 3,000 monthly donors. The 65th was refused with "ask for less at once", which a director can't do, and the cure in README.md needs a new build.
10. **Namesakes can need hundreds of passes.** With 200 donors called "Anonymous" and 200 called "anonymous", each with an address, a release has 400 matches, to be passed or corrected one at a time.

No document names this one: **the donor picker stops at 20 names, and doesn't say so.** Typing "Li" doesn't offer the donor Li if 20 Julias sort first, and more letters can't narrow it. Typing "Li (" does find her, but nothing tells staff that.
