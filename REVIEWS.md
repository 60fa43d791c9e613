# Reviews

## 2027-01-09, after "Set aside a disturbed marker's readings in one go"
One bug, which needs marker names in a script that's written from right to left. I found no lost data, and no wrong height or loop.

### Bug: the arrow between two Arabic or Hebrew names points the wrong way
- **Input.** List the markers BM, `צפון` (North) and `דרום` (South), with BM known at 100.000 m. Report BM to North +1200, North to South +500, and BM to South +1740. Open "Set aside its readings" at North, and then loop 3's panel.
- **Right answer.** Reading 2's arrow points from North to South, beside +500 mm, as it does with Latin names. A difference changes sign when it's followed backward (SPEC.md), so its direction is part of the figure. The app accepts these names.
- **What it did.** Chromium draws the two names in the other order and leaves the arrow pointing right, with no warning. So the form shows South → North, +500 mm, which says that North is the higher one, though it's 500 mm lower. Loop 3 shows North → South, −500. The same lists have the right arrow where one end is BM, so a reader can't just learn to reverse them all. A reading's own panel does the same, which I saw with `محطة شمال` and `محطة جنوب`. A crew that compares a suspect with its field book would think that it was entered backward.
- The heights and sums are right, and so is the order of the page's text. It only shows in a picture.

### Known gaps, for the owner to decide
README.md or NOTES.md names each of these. I tried them, and they could hurt someone.
- **A surveyor can't clear a marker that another crew has measured.** Add a night shift reading C → A to the ticket's survey. Ann's list at A is then refused, and A's bad readings count until a chief comes. This is the open question in NOTES.md.
- **A ring of 21 readings has no names or differences.** One of 20 has them all. The ticket asks for names in full and gives no limit. The loop's panel still lists its legs.
- **The same reading entered twice checks itself.** Ann reports BM → A 1200 twice, and A is Checked, though it may have been measured only once.
- **An overstated distance hides a slip.** At a rate of 12, BM → A 1200 over 100 m and A → BM −1230 over 10,000 m close, with 38 mm allowed. Had both been 100 m, 5 mm would be allowed.
- **Names that look alike count as two.** A chief can put "bo" with a Cyrillic o in a crew while "bo" is in another, and gets no warning.

### What I tried
All of it was on the built server, with Chromium for the page.
- **The sums.** 300 random surveys, with and without a rate, and with markers cleared along the way. Every loop, height and status in the three files matched a separate model.
- **A marker's form.** It was left open through a new reading, two in a row, a blank reason, a removed marker, Back, a lost network and a restart. An out-of-date list was refused each time.
- **Callers.** A visitor, someone in no crew, another crew, another survey's marker and a repeat were refused. In 100 races of three lists, at most one went through, and it went whole.
- **A crash.** I killed the server at seven moments after sending a list of 5,000. It came back with none set aside, or all.
- **Rings.** Each size from 2 to 20 at 320 px, with eight kinds of name, including the ticket's. No name overlapped anything or left its card.
- **Other forms.** Odd ways to type a difference or a height, two chiefs in the setup, and a chosen crew or marker that's removed meanwhile. Names and notes that look like formulas are escaped in the files.
- **Locking.** A lock isn't refused if a marker with no readings was replaced by another meanwhile. That comes to the same as a rename, so I don't count it.
- **The largest survey.** With 500 markers, 5,000 readings and 4,500 long failed loops, the slowest screen took about 6 s, and a marker's form under 1 s. A survey with seven long reasons on each of 5,000 readings still opens after a restart.

## 2027-01-09, a second look at the same code
This one looked at the network's drawing, the report form, the tables and the accounts. Three bugs, all in what the page shows. I found no lost data, and nothing saved or summed wrongly. The last two are small.

### Bug 1: the drawing puts a good reading's number on the chief suspect
- **Input.** BM is known at 100.000 m, with 5 mm allowed. Report BM → A 1240, A → B 500, B → C 300, C → BM −2000, BM → B 1700 and A → C 800. That's four markers with every pair measured, and reading 1 is 40 mm out. Open the Overview.
- **Right answer.** Reading 1 is the one that both failed loops share, so its thick red line has a red 1 on it, as the list of suspects does. Drawing that reading is what the app is for (SPEC.md).
- **What it did.** The thick red line from BM to A has a green 3 at its middle, and no 1 is to be seen. Reading 3's number covers it exactly, at a phone's width too, and even in reading 1's own panel. A click on that number opens reading 3, B → C, which is Checked and right. So someone who goes by the drawing takes down the wrong number. The list of suspects is right.
- It isn't only this shape. In 18 of 60 random branching surveys of 15 to about 60 markers, a reading's number was mostly or wholly under another number or a marker. In 5 of them it was a suspect's.

### Bug 2: the report form says that no loop checks a reading that's in a failed loop
- **Input.** In a survey with only BM → A 1200, Ann reports BM → B 1700. Her form stays open for the next reading, as it's meant to. The night shift then reports BM → B 1740.
- **Right answer.** Her form stops saying that no loop checks reading 2, since loop 3 does, and fails.
- **What it did.** It goes on saying "Reading 2 is saved. It extends the network, and no loop checks it yet." The Overview behind it has changed to "The only loop fails", with reading 2 as a suspect. That was true when she saved it, but she may leave the place without measuring again.

### Bug 3: the report form reads back one marker and saves another
- **Input.** Type From BM, To A and Difference 1700. Go back to To, type B over the A, and press Enter there.
- **Right answer.** Before Enter, the sentence under the difference says "B is 1.700 m above BM", or names no marker. It's there for checking what will be saved.
- **What it did.** It says "A is 1.700 m above BM" for as long as the cursor is in To, and Enter saves BM → B. The saved reading does match the fields.

### For the owner to decide
The first review's gaps still stand. I tried these too. README.md or NOTES.md names all but the first.
- **A disabled chief's invitations still work.** Eve, a chief, invites a second address of hers as a chief, and is then disabled. Her link still lets her in as a chief. The invitation is listed on the Crews screen, but nothing says who sent it.
- **A long loop can clear the wrong reading, and leave a right one as the only suspect.** With a rate of 12 and 3 mm allowed, report BM → A 1200 (really 1190) over 100 m, A → B 500 and B → BM −1690 over 450 m each, and A → BM −1190 over 100 m. Reading 1 is Checked, and reading 4 is the suspect. A and B are In doubt.
- **Two readings can disagree by twice the allowed error.** With 5 mm allowed, report BM → A 1200, A → B 500, and B → BM as both −1705 and −1695. Both loops close, and A and B are Checked.
- **The drawing shades only 100 failed loops, and doesn't say so.** With 120 failing, 20 have no shading.
- **One surveyor can fill a survey for good.** After Ann's 5,000 readings, a chief can't add one, even once hers are all set aside.

### What I tried
All of it was on the built server, with real keys and clicks in Chromium.
- **The report form.** A run by keyboard and by mouse, typing ahead of a slow save, a reply lost for over 30 s, a reload and an ended session. Also a move to another crew and renamed markers while it was open, and names such as O1 and Ö1. No reading was saved twice or at another marker.
- **Other forms.** Back to another reading or survey with a form half filled in, a chief's decision made under a crew's open form, a lock over an unsaved setup, and pasting 450 markers. Nothing went to the wrong record. Typing `6" pipe, R2, 8" pipe` makes one marker of the three, though pasting such names a line at a time works.
- **Accounts.** Inviting again, withdrawing, old links, an ADMIN_EMAIL that's a surveyor's, and shutting someone out with their page open. In 60 races of two chiefs demoting each other, both never succeeded.
- **Tables and files.** Sorting and searching with negative and missing heights, and marker names such as 1.10 and 007. A search for "+1,200" or "#3" finds nothing, though the table shows just that. "1,200" works.
- **Phones.** No screen of a survey scrolls sideways at 320 px, with the longest names and note. A ring's differences didn't overlap at 16 m a leg, and did at 412 m a leg.
