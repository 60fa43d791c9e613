# Do the Heights Close

A web app for the surveyors of one mine. Crews report the height differences that they've measured between markers. The app builds a network from the earliest readings, works out the heights, and checks each further reading as a loop. It draws the loops that fail, highlights the readings to blame, and says what a suspect would have to read for its loops to close.

    ADMIN_EMAIL=you@example.com ADMIN_PASSWORD=a-long-password stet run --watch

Open http://127.0.0.1:8081 and sign in with those, as the chief surveyor. Load the example, or start a survey. Anyone else can make an account, and sees nothing until a chief puts them in a crew. Mail is printed, and not sent. A chief can demote or disable any other chief.

`stet prove` checks the proofs, and `stet test --scripts` runs the tests. They need Node 22.15 or later, and Chromium.

## What's proved
For any readings, if the sums return an answer (share/findings.stet):
- The known marker has the known height, and a marker has a height exactly when readings connect it to that one. The heights agree with each of the earliest connecting readings.
- Each further reading closes one loop, which comes back through the network. A difference changes sign when it's followed backward, and a loop passes exactly when its sum is within the allowed error.
- A reading is a suspect exactly when it's in a failed loop and in no passing one.
- A reading that's set aside connects nothing, is in no loop and is never a suspect.

For every change that the server can make (src/state.stet):
- Only a chief forms crews, says who is in them, lists markers, or sets the known height and the allowed error.
- A saved reading is never changed or removed. A new one is in the name of whoever entered it, and only a chief can enter one for another crew.
- Only a chief can set aside or put back another crew's reading, or overrule a chief. Each such decision stays on record.
- A locked survey's setup, markers, readings and decisions don't change.

## What's only tested
- That a loop visits no marker twice, and that the sums don't panic. They're compared with a plain search on generated surveys.
- That what's typed is what's saved, that people can do what they're allowed to, and that the saved rows reach the sums intact.
- That someone who is in no crew sees no survey. Readings are also private rows, which the compiler lets only one function and the rules open.
- That a marker with a reading or the known height isn't removed. This is checked on every change too.
- Which heights are in doubt, the order of the suspects, and the forecasts of what a reading should be or a decision would do.
- Every screen, drawing and download, and what happens when people act at once, a reply is lost or the server restarts.

## Finding your way
- NOTES.md has the rules in full, and the questions that the brief leaves open.
- share/ has the sums, which both sides run: network, routes, loops and then findings.stet.
- src/ is the server. Start with state.stet and access.stet. Its .tests files also drive the page.
- site/ is the page, which starts in site/src/app.stet. Markers have no coordinates, so the drawing is a diagram and not a plan.

The page uses Stet's own parts, apart from these. A survey's sections are links and not widgets/tabs, since each has an address. The panel beside the drawing isn't in extra/panes, since it runs down the page and goes above the drawing on a phone. A loop's legs are a list and not an extra/data_table, since sorting them would make nonsense of the route.

## Putting it online
Stet's pages are experimental.

For a hosting service, run `stet release --verify --target x86_64-linux-gnu` and then `stet deploy docker`, which adds a Dockerfile and out/backup. Ship everything in out/, and give it these settings. `stet doc DEPLOY BACKUPS` has the rest.
- HOST=0.0.0.0 serves other machines, and PORT is 8080 by default. HOSTS lists the names that people call it by, separated by commas, such as notes.example.com or a router's nas.lan or nas.fritz.box. The server refuses any other, apart from an address or a local name such as localhost.
- STET_BEHIND_PROXY=https says that a proxy in front of it handles TLS. With no proxy, as on a local network, set it to `none`. Passwords and cookies then travel unencrypted.
- DATA is the folder that it saves in, which has to be on a disk that lasts. After the first start, set DATA_THERE=1, so that it won't start empty if that disk is missing. Back it up with `out/backup --from FOLDER --to NEW_FOLDER`, and never with cp.
- ADMIN_EMAIL and ADMIN_PASSWORD add a chief surveyor. Use an address that's yours, since its mail can reset the password. If no chief can sign in, a new address adds another.
- SMTP is the mail relay's HOST:PORT, and SMTP_LOGIN is user:password@HOST if it needs a login. MAIL_FROM is the sender's address, and SITE_URL is where a mail's links lead.
