# Reviews

## 2027-01-09, after "Set aside a disturbed marker's readings in one go"
One bug, which needs marker names in a script that's written from right to left. I found no lost data, and no wrong height or loop.

### Bug: the arrow between two Arabic or Hebrew names points the wrong way
- **Input.** List the markers BM, `צפון` (North) and `דרום` (South), with BM known at 100.000 m. Report BM to North +1200, North to South +500, and BM to South +1740. Open "Set aside its readings" at North, and then loop 3's panel.
- **Right answer.** Reading 2's arrow points from North to South, beside +500 mm, as it does with Latin names. A difference changes sign when it's followed backward (SPEC.md), so its direction is part of the figure. The app accepts these names.
- **What it did.** Chromium draws the two names in the other order and leaves the arrow pointing right, with no warning. So the form shows South → North, +500 mm, which says that North is the higher one, though it's 500 mm lower. Loop 3 shows North → South, −500. The same lists have the right arrow where one end is BM, so a reader can't just learn to reverse them all. A reading's own panel does the same, which I saw with `محطة شمال` and `محطة جنوب`. A crew that compares a suspect with its field book would think that it was entered backward.
- The heights and sums are right, and so is the order of the page's text. It only shows in a picture.

### Known gaps, for the owner to decide
README.md or NOTES.md names each of these. I tried them, and they could hurt someone.
- **A surveyor can't clear a marker that another crew has measured.** Add a night shift reading C → A to the ticket's survey. Ann's list at A is then refused, and A's bad readings count until a chief comes. This is the open question in NOTES.md.
- **A ring of 21 readings has no names or differences.** One of 20 has them all. The ticket asks for names in full and gives no limit. The loop's panel still lists its legs.
- **The same reading entered twice checks itself.** Ann reports BM → A 1200 twice, and A is Checked, though it may have been measured only once.
- **An overstated distance hides a slip.** At a rate of 12, BM → A 1200 over 100 m and A → BM −1230 over 10,000 m close, with 38 mm allowed. Had both been 100 m, 5 mm would be allowed.
- **Names that look alike count as two.** A chief can put "bo" with a Cyrillic o in a crew while "bo" is in another, and gets no warning.

### What I tried
All of it was on the built server, with Chromium for the page.
- **The sums.** 300 random surveys, with and without a rate, and with markers cleared along the way. Every loop, height and status in the three files matched a separate model.
- **A marker's form.** It was left open through a new reading, two in a row, a blank reason, a removed marker, Back, a lost network and a restart. An out-of-date list was refused each time.
- **Callers.** A visitor, someone in no crew, another crew, another survey's marker and a repeat were refused. In 100 races of three lists, at most one went through, and it went whole.
- **A crash.** I killed the server at seven moments after sending a list of 5,000. It came back with none set aside, or all.
- **Rings.** Each size from 2 to 20 at 320 px, with eight kinds of name, including the ticket's. No name overlapped anything or left its card.
- **Other forms.** Odd ways to type a difference or a height, two chiefs in the setup, and a chosen crew or marker that's removed meanwhile. Names and notes that look like formulas are escaped in the files.
- **Locking.** A lock isn't refused if a marker with no readings was replaced by another meanwhile. That comes to the same as a rename, so I don't count it.
- **The largest survey.** With 500 markers, 5,000 readings and 4,500 long failed loops, the slowest screen took about 6 s, and a marker's form under 1 s. A survey with seven long reasons on each of 5,000 readings still opens after a restart.
