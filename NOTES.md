# Notes

## Rules that always hold

### Who may do what
One server is one mine. It can have several chiefs, and each is in charge of all its surveys.

| Who | Sees | Does |
|-|-|-|
| A visitor | Nothing | Makes an account, or signs in |
| Someone who is in no crew | Their own name | Waits for a chief |
| A surveyor in a crew | Every survey, with all crews' readings | Reports readings for their crew, and sets those aside or puts them back |
| A chief | All that, and people's email addresses | Sets up surveys, markers and crews, renames anyone, enters a reading for any crew, corrects any reading's distance, and sets aside or puts back any reading |

- Only a chief can list the markers, fix the known height, set the allowed error or the rate, or give a saved reading a distance or correct it.
- Only a chief can form a crew, or say who is in it. A crew can have several people, and each is in just one.
- Nobody reports a reading in someone else's name, and only a chief can enter one for another crew. A reading belongs to its crew, and stays with that if its reporter moves.
- Only a chief can set aside or put back another crew's reading. Once a chief has set one aside or put it back, only a chief can change that.
- Nobody gets in by an invitation once the chief who last sent it has been disabled or demoted, even if they're restored. The limit is an invitation from before senders were kept, whose sender is unknown. That lasts until a chief is next disabled or demoted, even one who has only been invited.

### People's names
Someone is *let in* when they're first put in a crew or made a chief. Until then they're a *newcomer*.

- Nobody who has been let in takes a name that is, or ever was, another such person's, since the record goes by names. A newcomer can have any name, but isn't let in with one that's taken.
- Only a chief can set someone else's name, or change the name of anyone who has been let in, even if they've been shut out since.
- A newcomer is only let in under the name that the chief was shown.

### The record
- A reading is a whole number of millimeters between two different markers of its survey. A new one comes after all the earlier ones, and takes the next number.
- A reading is never changed or removed. Each *decision* to set it aside or put it back stays on record, with who made it, whether they were a chief, and why.
- Every distance that a reading has had stays on record: the one that was reported, and each *correction*, with who made it and why. The latest counts.
- Each reading, decision and correction has the time that it was saved.
- When a marker's readings are set aside in one go, those that the form listed are all set aside, or none is. No other reading is touched.
- While a survey has a rate, no reading is added without a distance.
- The record is never trimmed, so a surveyor can't take a survey past 5,000 readings or a reading past 6 decisions, and nobody has more than 20 names in all.
- A survey has exactly one known height, at one of its own markers. A marker that has that or a reading is never removed, and nor is a survey.
- Nothing in a locked survey changes until a chief unlocks it. That includes its rate, its distances, and the names of its crews and people.

### The sums
- A difference changes sign when it's followed backward.
- Readings are taken in the order they were reported. One that joins two markers that no earlier readings connect is part of the network. Any other closes one loop, with the network's route between its markers, even if that has no connection to the known height. No other loop is checked.
- Heights come from the network's readings alone, so no error is spread round a loop, and no distance changes the network or a height's figure. A marker with no connection to the known height is given no height.
- A loop closes exactly when its rises and falls add up to no more than its allowance, either way. That's the rate × √(its length in km), rounded down exactly to a whole millimeter, or the allowed error if that's more or there's no rate. Its length is the sum of its readings' distances, with a missing one as 0.
- A reading is highlighted as a suspect exactly when it's in a failed loop and in no passing one.
- A height rests on the readings along its route from the known marker. It's In doubt exactly when one of those is in a failed loop, even if that reading is in passing loops too. Otherwise it's Unchecked if one is in no loop, and else Checked.
- A reading that's set aside counts for nothing. One that's put back has its old place in the order.

### The screens
- What a screen says of a reading, its number, direction and loops, is true of that reading now.
- An arrow points from where a reading or a leg starts to where it ends, whatever is in the names.
- The report form's sentence under the difference names the two markers that would be saved, or names none.

## Other rules that a user would notice

### Surveys
- The known height is entered in meters, to the millimeter. A difference with a decimal point is refused.
- A chief can give a survey a rate, or clear it, whether or not its readings have distances. Those that have none count, and can be put back.
- A lock is refused if the survey's readings, distances, markers, known height, allowed error or rate have changed since the chief was asked. Changes of name don't count, and nor does a change that has been undone.
- The example is offered while there are no surveys. It has a rate and distances, and its crews are disbanded from the start.

### Decisions and corrections
- Each decision and each correction takes a reason.
- A marker's panel has "Set aside its readings" while the survey is unlocked and a reading to or from the marker isn't set aside. The form lists those in number order, says which need a chief, and forecasts how many markers would lose their heights and how many heights would change. Each reading gets an ordinary decision, with the form's one reason, which counts toward its 6 and can be undone by itself.
- That form is refused if its list has changed, or if a listed reading was set aside and put back meanwhile. It then shows the new list, and can be sent again. A corrected distance, a new name or a reading elsewhere doesn't stop it.
- A correction is refused if it changes nothing, or if another was made since its form was opened, even one that was then undone. The form then shows the new distance, and can be sent again.
- A correction isn't a decision, so it doesn't affect who may set the reading aside. A reading that's set aside can be corrected too. A distance can't be taken away.

### What's shown
- A loop has the number of the reading that closes it. Suspects are listed with those in the most failed loops first, and then the earliest.
- A loop's length is shown as "at least" its sum if a distance is missing, with or without a rate. The loops file gives the sum, and counts the missing distances.
- The range that would close a reading's loops uses each loop's own allowance. A Checked reading that's in a failed loop says that it may still be wrong, and gives its range if it has one.
- The panel of a height that's In doubt says if it rests on a suspect. If it doesn't, the panel links to the lowest-numbered failed loop that has one of its readings.
- The report form's message about its last reading follows the survey. If that reading is set aside, it says so. If it closes a loop, it gives that loop's result. Otherwise it names in red the lowest-numbered failed loop that the reading is in, even if a passing loop has it too, or says that it's checked, or that no loop checks it yet.
- A reading's number is at the middle of its line, or as near to that as it can be while it's clear. In a ring, a suspect's number is above the others.
- The drawing shades up to 100 loops at once. A ring names its markers and differences if it has up to 20 readings. Each name is given in full, on as many lines as it needs.

### Names, crews and accounts
- No two markers of a survey, and no two working crews, have the same name, ignoring case, the width of a space and invisible characters.
- People's names are compared by their letters and digits alone, ignoring case, and one with a hidden mark that changes the direction of text is refused. A person can go back to any name that they've had. Withdrawing an invitation frees its name, and a chief who is added by a new ADMIN_EMAIL is "Chief surveyor 2", and so on.
- Renaming a marker, a crew or a person renames them on their old readings too, though a locked survey only follows once it's unlocked. It's refused if the name is no longer the one that the form began with.
- A chief can rename themselves, until they're demoted. Renaming a newcomer doesn't let them in or reserve the name. A surveyor who has been let in is refused in the same way whatever name they try, and their account page shows their name and says to ask a chief.
- If someone else changes a name while a chief has the Crews screen open, their next press that puts that person in a crew or makes them a chief is stopped once, so that they look again. A change of name never stops a chief from shutting out, demoting or disabling someone.
- An account from before names were kept apart holds its name, if it's let in or is on the record. If several had one name, the oldest account holds it, and each of the others is told to ask a chief for another before they next report, decide or correct a distance. One who holds no name, is on no record and was shut out by an earlier release counts as a newcomer.
- The Crews screen lists every account, and each lock keeps a copy of every name. It gives each open invitation's sender by the name that they have now. Sending an invitation again makes it the new sender's, even if its sender was unknown.
- Only an empty crew can be disbanded. Its readings keep its name, and only a chief can then set them aside.
