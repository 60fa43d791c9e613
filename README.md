# Do the Heights Close

This is a web app that helps the surveyors of one mine to find their wrong readings. A *reading* says how many millimeters higher one survey marker is than another. Round any loop of markers, the rises and falls should add up to zero.

Crews report their readings, and the app works out each marker's height from the earliest ones that connect it to a known height. It checks each further reading as a loop, and the loop *fails* if it's out by more than the chief surveyor allows. A reading that's in a failed loop and in no passing one is a *suspect*. The app draws those, and says what each would have to read for its loops to close. A wrong reading is then *set aside*, so that it stays on record but counts for nothing.

## Find a wrong reading
You need Stet, and a browser. In this folder, start the server with the address and password of its first chief surveyor:

    ADMIN_EMAIL=you@example.com ADMIN_PASSWORD=a-long-password stet run --watch

Open http://127.0.0.1:8081 and sign in with those. The server starts empty, and keeps what you enter in the folder data/.

1. **Form a crew,** since every reading belongs to one. Open Crews, type `Day shift` under "New crew", and press "Form crew".
2. **Start a survey.** Open Surveys and press "New survey". Give it the name `North ramp`, the known marker `BM`, the known height `100.000` and the allowed error `5`. Leave the rate blank, and press "Start survey".
3. **List the other markers.** Type `A, B, C` under "New markers", and press "Add markers".
4. **Report the crew's readings,** which a chief can do for any crew. Press "Report a reading", and enter each of these with "Save reading". Then press "Done".

   | From | To | Difference (mm) |
   |-|-|-|
   | BM | A | 1200 |
   | A | B | 530 |
   | B | BM | -1701 |
   | B | A | -498 |

5. **Find the wrong one.** Open Overview. It says "2 of 2 loops fail", and lists the suspects as 2, 1, 3 and 4. Reading 2 comes first because both loops share it. Click its "A → B", and its panel says "Its loops would close if it were between +496 and +503 mm." So 530 was probably a slip for 500.
6. **Set it aside.** Press "Set aside", give a reason such as `Staff was misread`, and press "Set aside reading".
7. **See that the heights close.** The Overview now says "The only loop closes", and Loops shows that loop 4 adds up to +3 mm. Markers gives A as 101.200 m and B as 101.701 m, and calls both Checked. C is Not connected, since no reading reaches it yet.

A reading is never edited. To mend one, set it aside and report another. The Loops, Readings and Markers screens each have a CSV file to download, and a chief locks a finished survey under Setup.

### With more people, and a real mine
A surveyor presses "Create an account" on the first screen, and is mailed a code. When the server is run as above, it prints its mail and doesn't send it. They see nothing until a chief puts them in a crew, on the Crews screen. They can then see every survey, report for their crew, and set its readings aside or put them back.

Under Setup, a chief can add a *rate*, which allows a long loop more: so many millimeters times the square root of its length in km. Each new reading then needs the distance that was run.

If a marker is knocked out of place, its panel sets aside all of its readings in one go. A surveyor can only do that if each is theirs to set aside, so a marker that has another crew's reading takes a chief.

While a server has no surveys, it also offers "Load the example", which is a larger mine to look round.

## What's proved
A proof shows that a rule holds for every input, where a test only tries some. The proofs cover the sums and the server's functions, but not the screens or files. So it's only tested that a screen shows their answers rightly, and that a form sends what it showed. Each proof is about calls that return, and takes the store's word for what its tables do.

### The sums
These hold for any readings. The claims are in share/findings.stet and share/survey.stet.
- The sums use the survey's own known height, allowed error, rate, readings and distances.
- The known marker has the known height, and a marker has a height exactly when readings connect it to that one. The heights agree with each of the earliest connecting readings.
- Each further reading closes one loop, which comes back through the network. A difference changes sign when it's followed backward, and a loop passes exactly when its sum is within its own allowance, either way.
- A loop's length is the sum of its readings' distances, with a missing one as 0. Its allowance is the rate × √(length in km), rounded down exactly, or the allowed error if that's more or there's no rate (share/allowance.stet). So a rate never fails a loop that the allowed error would let by.
- A reading is a suspect exactly when it's in a failed loop and in no passing one, and is called Checked exactly when it's in a passing one. The lists of suspects and of failed loops have all of those, and nothing else.
- A height is In doubt exactly when a reading on its route from the known marker is in a failed loop. Otherwise it's Checked exactly when each of them is in a passing one. That route visits no marker twice.
- A reading that's set aside connects nothing, is in no loop and is never a suspect.
- The verdict is that a survey closes exactly when it has a loop and none fails (site/src/verdict.stet). Its wording is only tested.
- The report form only calls a reading unchecked if it's in no loop, and checked if it's in a loop and none of its loops fails. Otherwise it picks the reading's own loop, or its lowest-numbered failed one, or that it's set aside (site/src/outcome.stet). The wording, and that an open form keeps up, are only tested.

### Every change that the server can make
These rules are in src/rules.stet and src/state.stet, and each is also checked as the server runs. To *hold* a name is to have it reserved, so that nobody else can be let in under it.
- Only a chief forms crews, says who is in them, lists markers, sets the known height, the allowed error and the rate, or sets someone else's name.
- Whoever is put in a crew holds their name. For whoever is made a chief, that's checked on every change, and isn't proved.
- An invitation's sender is only ever recorded as the chief who made that change. That no invitation stays open once its recorded sender is disabled or demoted is checked on every change, and isn't proved.
- Only a chief can change the name of someone who is in a crew, is on a reading's record or holds a name. That lasts once they're shut out.
- A saved reading is never changed or removed. A new one takes the next number, and has the time that it was saved and the name of whoever entered it. Only a chief can enter one for another crew.
- While a survey has a rate, no reading is added without a distance. Earlier readings may still have none.
- Only a chief can give a saved reading a distance or correct it. The one that was reported stays on record, and so does each correction, with who made it and when.
- Only a chief can set aside or put back another crew's reading, or overrule a chief. Every decision to set aside or put back stays on record, with who made it and when.
- Nobody reports, decides or corrects under a name that they don't hold. A name stays with its holder for as long as they have an account. When a holder, or anyone on a reading's record, is renamed, they hold the new name too. Which spellings count as one name is only tested, and some that look alike count as two.
- A surveyor can't take a survey past 5,000 readings, or a reading past 6 decisions. No renaming takes anyone past 20 names.
- A locked survey's setup, rate, markers, readings, distances and decisions don't change, and nor do the names that it shows for people and crews.
- The known height and each reading are at the survey's own markers, and a marker that has either can't be removed. No survey or crew is ever removed.

### What's saved and what's sent back
- A reading, a decision or a correction is accepted exactly when the rules allow it, and is saved as it was sent (src/readings.stet, src/decisions.stet and src/distances.stet). A correction leaves the decisions alone.
- When a marker's readings are set aside in one go, all of the listed ones go or none does, and no other reading is touched (src/disturbed.stet). Each gains one decision, with the reason, who sent it and when. None is left counting at the marker, and a refusal changes nothing.
- That list is accepted exactly when it's up to date, isn't empty, and the sender could set each reading aside by itself. It's up to date if it has just the marker's readings that aren't set aside, in number order, and none has been decided on since.
- A lock is refused if the known height's figure, the allowed error, the rate or the number of readings isn't what the chief saw (src/surveys.stet). It's only tested that it's refused for the other changes, such as a reading set aside, a corrected distance or another known marker, and that it's accepted when nothing has changed. A chief can always unlock a survey.
- A newcomer, who has never been let in, is only put in a crew or made a chief under the name that the chief saw (src/crews.stet and src/people.stet). That they count as a newcomer until then is only tested.
- The survey that's sent to the page, and that the files are made from, has the saved setup and each saved marker and reading once. Its readings are in order, with all of their decisions and whether a chief made each, and one is set aside exactly when its latest decision says so. Each has every distance that it has had, and the latest is the one that counts (`shown`, in src/surveys.stet).
- Someone who isn't a chief and is in no crew is refused by each call about surveys or crews, in the same way whatever has been saved (src/privacy.stet). That covers the 20 calls that are listed there, and not the three downloads, the calls about accounts, or timing.

## What's only tested
- The tests check that a loop visits no marker twice, and that the sums don't panic. They also cover the order of the suspects, the route and the failed loop that are shown for a height, and the forecasts of what a reading should be or a decision would do. These are tried on generated surveys, mostly against a plain search.
- Everything between the server's functions and a person is only tested: each form, screen, drawing and file, and the counts on them. src/routes.tests compares the server and the three files with a plain model of NOTES.md, over generated days, and src/walkthrough.tests follows the seven steps above.
- Where the drawing's numbers go, and which is on top, are tried on generated networks and in Chromium.
- The report form should read back the two markers that it would save, or none. That's tried after generated typing, picking and renaming.
- Chromium measures that an arrow points from start to end, on Hebrew and Arabic names and on ones with hidden direction marks.
- It also measures that a ring's names don't overlap and aren't cut off, from a phone's width to a desktop's, on names of up to 24 wide Latin letters.
- Tests show that the other things that people may do are accepted, and that a setup or a name is saved as it was typed.
- They show that a rename is refused if the name has changed meanwhile, and that a surveyor who has been let in gets one refusal whatever name they try.
- They show that someone in no crew can't download a file or tell what anyone is called, and that only a chief can tell an email address. Readings are also private rows, which the compiler lets only one function and the rules open.
- Stet's library signs people in, keeps who is a chief, and only lets an invitation be withdrawn if it was never accepted. Those are tested, and the proofs take its word for who is calling.
- Tests show that each new invitation gets a sender, that removing a chief ends just theirs and those with no known sender, and that the links then stop working.
- They show that no two markers or working crews have one name, and that only an empty crew is disbanded. The store also checks on every change that no two markers' names differ only in case.
- They try what happens when people act at once, a reply is lost or the server restarts.
- src/upgrade.tests starts the server on data that's saved in the first release's tables. It checks that a survey opens with no rate and no distances, and keeps its results. It also checks that the start gives holders to that release's names, remembers who was let in under a shared one, and gives names to its locked surveys. The proofs about names don't cover what happened before then.

## Warnings
- **Checked doesn't mean right.** A height is In doubt while any reading that it rests on is in a loop that fails, so some right heights are In doubt until that's dealt with. But a mistake that makes no loop fail can still be Checked, such as one in both runs to a dead end, or a reading that's entered twice. A long loop can also close over a slip that a short one catches.
- **A suspect may be right.** If two later readings agree with each other and not with the earliest, all three are suspects, and the earliest is listed first.
- **Distances are taken on trust,** so an overstated one loosens every loop that its reading is in. Only a chief can correct one, and the record keeps what was reported.
- **In a crowded drawing, go by the list of suspects.** Each reading's number sits on its own line, clear of markers, other numbers and crossings where there's room, and a click on it opens that reading. In a crowd, some numbers are hidden or lie across other lines. A suspect's number then goes above markers and above the numbers of readings that aren't suspects, and the number of the reading whose panel is open goes above everything. One suspect can still cover another.
- **Look through the Crews screen after you remove a chief.** A chief can demote or disable any other, which withdraws the invitations that they were the last to send. Accounts that have already accepted stay, even a chief's, and so does any role that the removed chief gave.
- **Names that only look alike count as different,** such as "Bo" with a Latin o and with a Cyrillic one. Once someone has been let in, only a chief can change their name, from the Crews screen. So a chief has to judge each name as they let someone in or rename them.

## Limits
- A survey has up to 500 markers and 5,000 readings. Those that are set aside count too, so one crew can fill a survey, and a chief then has to start another.
- A difference is within 10 km, the known height is within 100 km of zero, and the allowed error is from 0 to 10,000 mm. A distance is whole meters from 1 to 10,000, and a rate is whole mm per √km from 1 to 1,000.
- Markers have no coordinates, so the drawing is a diagram and not a plan. In a survey of over 500 readings, it searches less closely for room for the numbers.
- The first screen sums up every survey, locked or not, and again after each save. The largest survey takes about 20 ms, so some hundreds of those would stop the screen from loading.

## Putting it online
Stet's pages are experimental.

Anyone who can reach the server can make an account, and accounts can't be removed. To allow only invitations, set `anyone_may_join` to false in share/joining.stet before you make the release. A chief then invites each person from the Crews screen, and the accounts that exist already go on working.

For a hosting service, run `stet release --verify --target x86_64-linux-gnu` and then `stet deploy docker`, which adds a Dockerfile and out/backup. Ship everything in out/, and give it these settings. `stet doc DEPLOY BACKUPS` has the rest.
- HOST=0.0.0.0 serves other machines, and PORT is 8080 by default. HOSTS lists the names that people call it by, separated by commas, such as notes.example.com or a router's nas.lan or nas.fritz.box. The server refuses any other, apart from an address or a local name such as localhost.
- STET_BEHIND_PROXY=https says that a proxy in front of it handles TLS. With no proxy, as on a local network, set it to `none`. Passwords and cookies then travel unencrypted.
- DATA is the folder that it saves in, which has to be on a disk that lasts. After the first start, set DATA_THERE=1, so that it won't start empty if that disk is missing. Back it up with `out/backup --from FOLDER --to NEW_FOLDER`, and never with cp.
- Take a backup before you replace an earlier release, since that can't start on this one's data.
- An invitation from an earlier release says "Sender unknown" on the Crews screen, and works until a chief is next disabled or demoted. If one was removed before the upgrade, withdraw any that may be theirs.
- ADMIN_EMAIL and ADMIN_PASSWORD add a chief surveyor. Use an address that's yours, since its mail can reset the password. If no chief can sign in, a new address adds another.
- SMTP is the mail relay's HOST:PORT, and SMTP_LOGIN is user:password@HOST if it needs a login. MAIL_FROM is the sender's address, and SITE_URL is where a mail's links lead.

## Finding your way in the code
`stet prove` checks the proofs, and `stet test --scripts` runs the tests. They need Node 22.15 or later, and Chromium.

- NOTES.md has the rules that always hold, and the others that a user would notice. Read AGENTS.md before you change anything.
- share/ has the sums, which both sides run. Read network, routes, allowance, loops and then findings.stet.
- src/ is the server. Start with state.stet, rules.stet and access.stet. Its .tests files also drive the page, and their helpers are in src/testing/.
- site/ is the page, which starts in site/src/app.stet.

The page uses Stet's own parts, apart from these. A survey's sections are links and not widgets/tabs, since each has an address. The panel beside the drawing isn't in extra/panes, since it runs down the page and goes above the drawing on a phone. A loop's legs are a list and not an extra/data_table, since sorting them would make nonsense of the route. So are the readings in a marker's form, which stay in number order and all on one page, since they all go.
