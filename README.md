# Do the Heights Close

A web app for the surveyors of one mine. Crews report the height differences that they've measured between markers. The app builds a network from the earliest readings, works out the heights, and checks each further reading as a loop. It draws the loops that fail, highlights the readings to blame, and says what a suspect would have to read for its loops to close.

A chief sets an allowed error, and can add a rate, which allows a long loop more: so many millimeters times the square root of its length in km. Each new reading then needs the distance that was run. Distances are taken on trust, so an overstated one loosens every loop that its reading is in. Only a chief can correct one, and the record keeps what was reported. A long loop can also close over a slip that a short one catches, so a Checked reading may still be wrong.

If a marker is knocked out of place, its panel sets aside all of its readings in one go. A surveyor can only do that if each is theirs to set aside, so a marker that has another crew's reading takes a chief.

In the drawing, each reading's number sits on its own line, clear of markers, other numbers and crossings where there's room, and a click on it opens that reading. A crowded drawing won't have room, so some numbers are hidden or lie across other lines. There, a suspect's number goes above markers and above the numbers of readings that aren't suspects, and the number of the reading whose panel is open goes above everything. One suspect can still cover another, so go by the list of suspects. A survey of over 500 readings is searched for room less closely.

A height is In doubt while any reading that it rests on is in a loop that fails. Checked doesn't mean right, though: a mistake that makes no loop fail, such as one in both runs to a dead end, can still be Checked.

    ADMIN_EMAIL=you@example.com ADMIN_PASSWORD=a-long-password stet run --watch

Open http://127.0.0.1:8081 and sign in with those, as the chief surveyor. Load the example, or start a survey. Anyone else can make an account, and sees nothing until a chief puts them in a crew. Mail is printed, and not sent.

A chief can demote or disable any other chief, which withdraws the invitations that they were the last to send. **Accounts that have already accepted stay,** even a chief's, and so does any role that the removed chief gave. So look through the Crews screen afterward.

Once someone has been let in, only a chief can change their name, from the Crews screen. Names that only look alike, such as "Bo" with a Latin o and with a Cyrillic one, still count as different. So a chief has to judge each name as they let someone in or rename them.

`stet prove` checks the proofs, and `stet test --scripts` runs the tests. They need Node 22.15 or later, and Chromium.

## What's proved
Each proof is about calls that return, and takes the store's word for what its tables do. The proofs cover the sums and the server's functions, but not the screens or files. So it's only tested that a screen shows their answers rightly, and that a form sends what it showed.

The sums, for any readings (share/findings.stet and share/survey.stet):
- They use the survey's own known height, allowed error, rate, readings and distances.
- The known marker has the known height, and a marker has a height exactly when readings connect it to that one. The heights agree with each of the earliest connecting readings.
- Each further reading closes one loop, which comes back through the network. A difference changes sign when it's followed backward, and a loop passes exactly when its sum is within its own allowance, either way.
- A loop's length is the sum of its readings' distances, with a missing one as 0. Its allowance is the rate × √(length in km), rounded down exactly, or the allowed error if that's more or there's no rate (share/allowance.stet). So a rate never fails a loop that the allowed error would let by.
- A reading is a suspect exactly when it's in a failed loop and in no passing one, and is called Checked exactly when it's in a passing one. The lists of suspects and of failed loops have all of those, and nothing else.
- A height is In doubt exactly when a reading on its route from the known marker is in a failed loop. Otherwise it's Checked exactly when each of them is in a passing one. That route visits no marker twice.
- A reading that's set aside connects nothing, is in no loop and is never a suspect.
- The verdict is that a survey closes exactly when it has a loop and none fails (site/src/verdict.stet). Its wording is only tested.
- The report form only calls a reading unchecked if it's in no loop, and checked if it's in a loop and none of its loops fails. Otherwise it picks the reading's own loop, or its lowest-numbered failed one, or that it's set aside (site/src/outcome.stet). The wording, and that an open form keeps up, are only tested.

Every change that the server can make (src/rules.stet, where each rule is also checked at run time). To *hold* a name is to have it reserved, so that nobody else can be let in under it.
- Only a chief forms crews, says who is in them, lists markers, sets the known height, the allowed error and the rate, or sets someone else's name.
- Whoever is put in a crew holds their name. For whoever is made a chief, that's checked on every change, and isn't proved.
- An invitation's sender is only ever recorded as the chief who made that change. That no invitation stays open once its recorded sender is disabled or demoted is checked on every change, and isn't proved.
- Only a chief can change the name of someone who is in a crew, is on a reading's record or holds a name. That lasts once they're shut out.
- A saved reading is never changed or removed. A new one takes the next number, and has the time that it was saved and the name of whoever entered it. Only a chief can enter one for another crew.
- While a survey has a rate, no reading is added without a distance. Earlier readings may still have none.
- Only a chief can give a saved reading a distance or correct it. The one that was reported stays on record, and so does each correction, with who made it and when.
- Only a chief can set aside or put back another crew's reading, or overrule a chief. Every decision to set aside or put back stays on record, with who made it and when.
- Nobody reports, decides or corrects under a name that they don't hold. A name stays with its holder for as long as they have an account. When a holder, or anyone on a reading's record, is renamed, they hold the new name too. Which spellings count as one name is only tested, and some that look alike count as two.
- A surveyor can't take a survey past 5,000 readings, or a reading past 6 decisions. No renaming takes anyone past 20 names.
- A locked survey's setup, rate, markers, readings, distances and decisions don't change, and nor do the names that it shows for people and crews.
- The known height and each reading are at the survey's own markers, and a marker that has either can't be removed. No survey or crew is ever removed.

What's saved and what's sent back:
- A reading, a decision or a correction is accepted exactly when the rules allow it, and is saved as it was sent (src/readings.stet, src/decisions.stet and src/distances.stet). A correction leaves the decisions alone.
- When a marker's readings are set aside in one go, all of the listed ones go or none does, and no other reading is touched (src/disturbed.stet). Each gains one decision, with the reason, who sent it and when. None is left counting at the marker, and a refusal changes nothing.
- That list is accepted exactly when it's up to date, isn't empty, and the sender could set each reading aside by itself. It's up to date if it has just the marker's readings that aren't set aside, in number order, and none has been decided on since.
- A lock is refused if the known height's figure, the allowed error, the rate or the number of readings isn't what the chief saw (src/surveys.stet). It's only tested that it's refused for the other changes, such as a reading set aside, a corrected distance or another known marker, and that it's accepted when nothing has changed. A chief can always unlock a survey.
- A newcomer, who has never been let in, is only put in a crew or made a chief under the name that the chief saw (src/crews.stet and src/people.stet). That they count as a newcomer until then is only tested.
- The survey that's sent to the page, and that the files are made from, has the saved setup and each saved marker and reading once. Its readings are in order, with all of their decisions and whether a chief made each, and one is set aside exactly when its latest decision says so. Each has every distance that it has had, and the latest is the one that counts (`shown`, in src/surveys.stet).
- Someone who isn't a chief and is in no crew is refused by each call about surveys or crews, in the same way whatever has been saved (src/privacy.stet). That covers the 20 calls that are listed there, and not the three downloads, the calls about accounts, or timing.

## What's only tested
- That a loop visits no marker twice, and that the sums don't panic. Also the order of the suspects, the route and the failed loop that are shown for a height, and the forecasts of what a reading should be or a decision would do. These are tried on generated surveys, mostly against a plain search.
- Everything between the server's functions and a person: each form, screen, drawing and file, and the counts on them. src/routes.tests compares the server and the three files with a plain model of NOTES.md, over generated days.
- Where the drawing's numbers go, and which is on top. Those are tried on generated networks, and in Chromium.
- That the report form reads back the two markers that it would save, or none. That's tried after generated typing, picking and renaming.
- That an arrow points from start to end. That's measured in Chromium, on Hebrew and Arabic names and on ones with hidden direction marks.
- That a ring's names don't overlap and aren't cut off. That's measured in Chromium, from a phone's width to a desktop's, on names of up to 24 wide Latin letters.
- That the other things that people may do are accepted, and that a setup or a name is saved as it was typed.
- That a rename is refused if the name has changed meanwhile, and that a surveyor who has been let in gets one refusal whatever name they try.
- That someone in no crew can't download a file or tell what anyone is called, and that only a chief can tell an email address. Readings are also private rows, which the compiler lets only one function and the rules open.
- Signing in, who is a chief, and that only an invitation that was never accepted can be withdrawn. Stet's library does those, and the proofs take its word for who is calling.
- That each new invitation gets a sender, that removing a chief ends just theirs and those with no known sender, and that the links then stop working.
- That no two markers or working crews have one name, and that only an empty crew is disbanded. The store also checks on every change that no two markers' names differ only in case.
- What happens when people act at once, a reply is lost or the server restarts.
- That a survey from an earlier release opens with no rate and no distances, and keeps its results.
- That a start gives holders to the first release's names, remembers who was let in under a shared one, and gives names to its locked surveys. src/upgrade.tests starts the server on data that's saved in that release's tables. The proofs about names don't cover what happened before then.

## Finding your way
- NOTES.md has the rules that always hold, and the others that a user would notice.
- share/ has the sums, which both sides run: network, routes, allowance, loops and then findings.stet.
- src/ is the server. Start with state.stet and access.stet. Its .tests files also drive the page.
- site/ is the page, which starts in site/src/app.stet. Markers have no coordinates, so the drawing is a diagram and not a plan.

The page uses Stet's own parts, apart from these. A survey's sections are links and not widgets/tabs, since each has an address. The panel beside the drawing isn't in extra/panes, since it runs down the page and goes above the drawing on a phone. A loop's legs are a list and not an extra/data_table, since sorting them would make nonsense of the route. So are the readings in a marker's form, which stay in number order and all on one page, since they all go.

## Putting it online
Stet's pages are experimental.

Anyone who can reach the server can make an account, and accounts can't be removed. To allow only invitations, set `anyone_may_join` to false in share/joining.stet before you make the release. A chief then invites each person from the Crews screen, and the accounts that exist already go on working.

For a hosting service, run `stet release --verify --target x86_64-linux-gnu` and then `stet deploy docker`, which adds a Dockerfile and out/backup. Ship everything in out/, and give it these settings. `stet doc DEPLOY BACKUPS` has the rest.
- HOST=0.0.0.0 serves other machines, and PORT is 8080 by default. HOSTS lists the names that people call it by, separated by commas, such as notes.example.com or a router's nas.lan or nas.fritz.box. The server refuses any other, apart from an address or a local name such as localhost.
- STET_BEHIND_PROXY=https says that a proxy in front of it handles TLS. With no proxy, as on a local network, set it to `none`. Passwords and cookies then travel unencrypted.
- DATA is the folder that it saves in, which has to be on a disk that lasts. After the first start, set DATA_THERE=1, so that it won't start empty if that disk is missing. Back it up with `out/backup --from FOLDER --to NEW_FOLDER`, and never with cp.
- Take a backup before you replace an earlier release, since that can't start on this one's data.
- An invitation from an earlier release says "Sender unknown" on the Crews screen, and works until a chief is next disabled or demoted. If one was removed before the upgrade, withdraw any that may be theirs.
- ADMIN_EMAIL and ADMIN_PASSWORD add a chief surveyor. Use an address that's yours, since its mail can reset the password. If no chief can sign in, a new address adds another.
- SMTP is the mail relay's HOST:PORT, and SMTP_LOGIN is user:password@HOST if it needs a login. MAIL_FROM is the sender's address, and SITE_URL is where a mail's links lead.
