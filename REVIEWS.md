# Reviews

Both bugs below have since been fixed, and so have questions 1, 9 and 11. The owner has settled the other questions as the page behaves, and README.md has them under Limits.

## 2027-01-08, after "Mark as organic" (f0ec92d)

I found one bug, which needs a slow or broken connection. I found none in markings.

### What I tried

All of it was on the built page, in Chromium.

- **30 generated books against a model of my own,** with 1,183 lots, 110 markings, 157 late tip backs and 53 failed tests. Labels, lost labels, cartons that left as organic, ancestors, descendants, holds, recalls, totals and the marks on the journal's first page all agreed.
- Odd weights, carton counts, dates and text in English and Turkish, and a buyer named like a formula in the recall's list.
- Double clicks, Back with a dialog open, two tabs, full storage, and a slow or dropped connection.
- Backups that were cut short, doubled, nested, edited or given a byte order mark. Also emptying the book, restoring it and striking out its marking.
- A marking of some 600 lots on a phone's screen, and seasons of up to 8,000 lots. The slowest screen was a recall of 1,200 shipments, in 3,200 lots where each of 400 batches has a carton of the one before. It took 21 s to open, and 4 s to mark a buyer as told.

### Bug: a double click records an entry twice while the page is still downloading

**Input.** Serve the built site, and open `/record/shipment` in a browser that hasn't cached it, with the network slowed to 400 ms and 50 kB/s. Choose Anzu Trading, C-014 and 10 cartons. About three seconds after the form shows, double-click "Record the shipment", with 0.15 s between the clicks.

**The right answer** is one shipment, of cartons 151–160, as on a fast connection. The clerk filled in one form.

**What it did.** It saved two shipments, of cartons 151–160 and 161–170, and asked nothing. So 10 cartons that are still in the house are out of stock and down to Anzu Trading. A recall would look for them there, and every later carton number of C-014 is out by 10.

- The forms for a delivery, a step, a lab test and a late tip back do the same. One delivery of 500 kg became D-025 and D-026.
- At that speed it happened 6 s after the form showed, and not at 10 s. At 150 ms and 200 kB/s it happened at 0.4 s, and not at 3 s.
- If the connection drops in that time, it doesn't wear off. Half a minute later the delivery form was still filled in after "Record the delivery", beside "This page did not load fully", and a second press recorded it again.
- I didn't see it once the page had downloaded, or in a form that was opened with `?lot=`, as from a lot's page.

### For the owner to decide

These follow the tickets or README.md, but each could hurt someone.

1. **Should a marking label a batch that was left unlabeled on purpose?** Box S-012 as C-025 with "Label as organic" unticked and the note "Sulfured". Tip 5 kg of an ordinary delivery, dated 2026-08-01, into S-012 late, and mark that delivery. C-025 is now organic, though the fruit wasn't tipped into C-025 itself. The dialog lists it among six lots, and doesn't say that it had been left unlabeled.
2. **Should a mistaken marking have its own undoing?** Box and mark D-024, and ship 10 cartons as organic. The only way back is to strike out the shipment and the marking, and enter the shipment again. The book then says that those cartons left as ordinary fruit, and lists no buyer to tell.
3. **Should any text count as a certificate?** With "yok" (none) typed as Fatma Çelik's number, D-024 was marked "under certificate yok". Nor are there dates to show that a certificate covers the harvest.
4. **Should a lot's page show the label that each shipment left with?** Ship cartons 1–10, mark the delivery, and ship 11–15. The page says "Organic" and lists both shipments alike, so the clerk could tell the first buyer that theirs were organic.
5. **Should a buyer be told again when their cartons turn out to contain the failed lot?** Mark Kuzey Gıda as told in test 2, where their cartons only share a possible source. Then tip B-015 into B-017 late. Their line becomes "Contains B-015", and still says "Told".
6. **Should renaming a grower change earlier lines of the journal?** After Fatma Çelik is renamed, line 37 says that D-024 came from the new name. The amendment's line doesn't give the old one.
7. **Should the clerk be able to say which carton was tipped back late?** A carton of C-016 is always taken to be no. 86, the next in stock. If it was another, a recall gives wrong numbers.
8. **Is it acceptable that two tabs can lose an entry?** With 3,280 lots, two tabs saved 0.05 s apart. Both said that their grower was added, and only one was. At 0.1 s both were kept.

## 2027-01-08, a second look (2eae3cd)

I found one small bug, in searching. I saw no wrong weight, hold or recall in a saved book. The code hasn't changed since the review above, so its bug is still open.

### What I tried

It was in Chromium, with real keys, clicks and taps, and nearly all on the release build.

- **Keeping the book:** a browser killed just after a save, a clock set back 30 days, storage that's blocked, cleared, or full with two tabs open, a frozen tab, coming Back from another page, and a host with no HTTPS.
- **Forms:** changing a step's kind halfway, removing lines, retyping a lot, a held Enter key, a two-digit year, odd addresses, nine browser languages and three time zones. A double click recorded only once in a book of 3,120 lots, with the processor slowed four times.
- **Paper and phones:** a recall printed from dark mode, a lot's page printed with up to 1,600 shipments, and 13 screens at 360 pixels wide with long names. The lot's prints had every shipment, and no screen overflowed.
- The search of each list, and some 2,400 random actions in two tabs, with no panic.
- **Many failed tests at once.** With 20 of them, and a year of batches that each have some of the day before's, the overview and a lot's page took 12 s and 11 s to load.

### Bug: a search says "No results" for a lot that the list shows

**Input.** In the sample season, open Buyers and type `C-016` into Search.

**The right answer** is Anzu Trading and Elbkai Früchte. Both rows show C-016 under "Lots received", and the same words find it in Lots and in the journal.

**What it did.** It said "No results", and nothing says that the search leaves that column out. So it reads as if nobody got a lot of which 84 cartons are under recall. The lot's page and the recall do list both buyers.

- Growers does the same for `D-002`, which Mehmet Kaya's row shows.
- The journal does it for `Recorded under a hold`, when a shipment has that mark. So a clerk who looks for held fruit that has moved is told of none.
- Tests does it for `Test 2`, whose row reads "Test 2, on B-015".

### For the owner to decide

9. **Should a tab that couldn't save go on taking entries?** Open two tabs, fill the storage, and add a grower in the first. Make room, and record a failed test on C-014 in the second. The first still shows C-014 with no hold, and accepts a shipment of it. It says only that it couldn't save and to download a backup, and not that its book lacks the other tab's entries.
10. **Should a buyer who was told stay on the page once their cartons are freed?** Mark Kuzey Gıda as told in test 2, and rule out D-003. They vanish from the recall, and the dialog names only lots. Withdrawing a result drops every buyer. Only the journal shows who was asked to stop selling, and now needs to hear otherwise.
11. **Should retyping a lot put its whole stock back in the form?** Choose C-014 for a shipment, and type 3 cartons. Type a stray letter in the Lot field, and delete it. The 3 has become 30, and a clerk who doesn't look again ships all 30.
12. **Should the recall's downloaded list give each buyer's place?** Two buyers named Metro, in Ankara and İzmir, with no contact, look like one there and on a lot's page. The recall's own page tells them apart.
13. **Should the journal say which test a line is about?** If B-015 has failed for both aflatoxin and Salmonella, "Withdrew the failed test on B-015" and "Told Kuzey Gıda about the recall of B-015" could mean either.
