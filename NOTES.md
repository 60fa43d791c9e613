# Notes

## Open questions
- **Should an old invitation end at once if a chief was removed before senders were kept?** Nothing that was saved says who sent it, or that anyone was ever demoted. So it stays open until a chief is next disabled or demoted, though it may be the removed chief's. README.md tells the operator to look through those. Ending them all at the first start would close that gap, but the good ones would have to be sent again.

## Rules that always hold

### Who may do what
| Who | Sees | Does |
|-|-|-|
| A visitor | Nothing | Joins, or signs in |
| Someone who is in no crew | Their own name | Waits for a chief |
| A surveyor in a crew | Every survey, with all crews' readings | Reports readings for their crew, and sets those aside or puts them back |
| A chief | All that, and people's email addresses | Sets up surveys, markers and crews, renames anyone, enters a reading for any crew, corrects any reading's distance, and sets aside or puts back any reading |

- Only a chief can list the markers, fix the known height, or set the allowed error or the rate.
- Only a chief can give a saved reading a distance, or correct it.
- Only a chief can form a crew, or say who is in it.
- Nobody reports a reading in someone else's name, and only a chief can enter one for another crew.
- Nobody who has been let in takes a name that is, or ever was, another such person's. Only a chief can set someone else's name.
- A newcomer, who has never been let in, is only put in a crew or made a chief under the name that the chief was shown.
- Once someone has been let in, only a chief can change their name, even if they're shut out later.
- Only a chief can set aside another crew's reading, and only a chief can overrule a chief.
- Nobody gets in by an invitation once its sender has been disabled or demoted.

### The record
- A reading is never changed or removed. One that's set aside stays on record, with who did that, whether they were a chief, when and why.
- When a marker's readings are set aside in one go, those that the form listed are all set aside, or none is. No other reading is touched.
- Every distance that a reading has had stays on record: the one that was reported, and each correction, with who made it, when and why. The latest counts.
- While a survey has a rate, no reading is added without a distance.
- A surveyor can only add so much to a survey, and hold only so many names, since neither is ever trimmed. The limits are below.
- A new reading comes after all the earlier ones, and takes the next number. It has the time that it was saved, and so has each decision and correction.
- A reading is a whole number of millimeters between two different markers of its survey.
- A survey has exactly one known height, at one of its own markers.
- A marker that has a reading or the known height is never removed.
- Nothing in a locked survey changes until a chief unlocks it. That includes its rate, its distances, and the names of its crews and people.

### The screens
- What a screen says of a reading, its number, direction and loops, is true of that reading now.
- An arrow points from where a reading or a leg starts to where it ends, whatever is in the names.
- The report form's sentence under the difference names the two markers that would be saved, or names none.

### The sums
- A difference changes sign when it's followed backward.
- Readings are taken in the order they were reported. One that joins two markers that no earlier readings connect is part of the network. Any other closes one loop, with the network's route between its markers.
- A loop closes exactly when its rises and falls add up to no more than its own allowance, either way.
- A loop's allowance is the rate × √(its length in km), rounded down exactly to a whole millimeter, or the allowed error if that's more. With no rate, it's the allowed error.
- A loop's length is the sum of its readings' distances, and a missing one counts as 0.
- Distances never change the network or a height's figure.
- A reading is highlighted as a suspect exactly when it's in a failed loop and in no passing one.
- No height is called Checked or Unchecked while a reading that it rests on is in a failed loop, and none is In doubt otherwise.
- A marker with no connection to the known height is given no height.
- A reading that's set aside counts for nothing.

## Other rules that a user would notice
- A survey has up to 500 markers and 5,000 readings. A difference is within 10 km, the known height within 100 km of zero, and the allowed error from 0 to 10,000 mm. A distance is whole meters from 1 to 10,000, and a rate is whole mm per √km from 1 to 1,000.
- The known height is entered in meters, to the millimeter. A difference with a decimal point is refused.
- The report form's message about its last reading follows the survey. If that reading is set aside, it says so. If it closes a loop, it gives that loop's result. Otherwise it names in red the lowest-numbered failed loop that the reading is in, even if a passing loop has it too, or says that it's checked, or that no loop checks it yet.
- A mistaken reading is corrected by setting it aside and reporting another. Setting one aside or putting it back takes a reason. Once a reading has 6 such decisions, only a chief can make more.
- A marker's panel has "Set aside its readings" while the survey is unlocked and a reading to or from the marker isn't set aside. The form lists those in number order, and takes one reason. Each gets an ordinary decision, which counts toward its 6, and can be put back by itself. The marker stays listed, and the known one keeps its height.
- That form's forecast counts the markers that would lose their heights, and also the heights that would change.
- That form is refused if its list has changed, or if a listed reading was set aside and put back meanwhile. It then shows the new list, and can be sent again. A corrected distance, a new name or a reading elsewhere doesn't stop it.
- A correction of a distance takes a reason. It's refused if it changes nothing, or if another was made since its form was opened, even one that was then undone. The form then shows the new distance, and can be sent again.
- A correction isn't one of the 6 decisions, and doesn't affect who may set the reading aside. A reading that's set aside can be corrected too. A distance can't be taken away.
- A chief can give a survey a rate, or clear it, whether or not its readings have distances. Those that have none still count, and can still be put back.
- A loop's length is shown as "at least" its sum if a distance is missing, with or without a rate. The loops file gives the sum, and counts the missing distances.
- The range that would close a reading's loops uses each loop's own allowance. A Checked reading that's in a failed loop says that it may still be wrong, and gives its range if it has one.
- A loop has the number of the reading that closes it. Suspects are listed with those in the most failed loops first.
- A height rests on the readings along its route from the known marker. It's In doubt if one of those is in a failed loop, even if it's in passing loops too, so some right heights are In doubt until the failure is dealt with. Otherwise it's Unchecked if one is in no loop, and else Checked. This goes for locked surveys too.
- The panel of a height that's In doubt says if it rests on a suspect. If it doesn't, the panel links to the lowest-numbered failed loop that has one of its readings.
- No two markers of a survey, and no two working crews, have the same name, ignoring case, the width of a space and invisible characters. Renaming a marker, a crew or a person renames them on their old readings too, though a locked survey only follows once it's unlocked.
- People's names are compared by their letters and digits alone, ignoring case. One with a hidden mark that changes the direction of text is refused. Each person can have up to 20 names in all, and can go back to any of them. Withdrawing an invitation frees its name, and a chief who is added by a new ADMIN_EMAIL is "Chief surveyor 2", and so on.
- A chief renames anyone from the Crews screen, and is refused if the name is no longer the one that the form began with. Renaming a newcomer doesn't let them in or reserve the name.
- Disabling or demoting a chief withdraws each open invitation that they were the last to send, for any role, and restoring them brings none back. The Crews screen gives each one's sender, by the name that they have now.
- An invitation from before senders were kept says "Sender unknown". It ends when any chief is disabled or demoted, even one who has only been invited. Sending it again gives it a sender.
- A newcomer can have any name, so that a refusal doesn't tell them who works here, but can't be let in with one that's taken.
- If someone else changes a name while a chief has the Crews screen open, their next press that puts that person in a crew or makes them a chief is stopped once, so that they look again. A change of name never stops a chief from shutting out, demoting or disabling someone.
- A surveyor who has been let in is refused in the same way whatever name they try. Their account page shows their name, and says to ask a chief. A chief can rename themselves, until they're demoted.
- An account from before names were kept apart holds its name, if it's let in or is on the record. If several had one name, the oldest account holds it, and each of the others is told to ask a chief for another before they next report, decide or correct a distance. One who holds no name, is on no record and was shut out by an earlier release counts as a newcomer, since nothing that was saved says otherwise.
- A survey is never deleted. A chief locks one that's finished, and is refused if its readings, distances, markers, known height, allowed error or rate have changed since they were asked. Changes of name don't count, and nor does a change that has been undone.
- Only an empty crew can be disbanded. Its readings keep its name, and only a chief can then set them aside.
- A reading's number is at the middle of its line, or as near to that as it can be while clear of markers, other numbers and other lines. README.md says what's on top where there's no room. In a ring too, a suspect's number is above the others.
- The drawing shades up to 100 loops at once. A ring names its markers and differences if it has up to 20 readings. Each name is given in full, on as many lines as it needs.
- The example is offered while there are no surveys. It has a rate and distances, and its crews are disbanded from the start.

### Settled by the owner
The brief is silent on these. The limits of 6 decisions and 20 names are settled too.

- **Is a crew one account or several?** Several. A chief forms crews and puts each surveyor in one. A reading belongs to the crew, and stays with it if its reporter moves.
- **Can a surveyor set aside a marker's readings if one of them needs a chief?** No. The form lists them all and says which need a chief, and sending it is refused and changes nothing.
- **Does the allowed error grow with a loop's length?** Only if the survey has a rate, and then the allowed error is the least that any loop gets. A loop that's out by exactly its allowance closes.
- **Can a reading that was set aside be put back?** Yes, in its old place in the order. Once a chief has set one aside or put it back, its crew can't change that.
- **Is a loop checked if it has no connection to the known height?** Yes, since it can add up or fail to without any height.
- **Is every possible loop checked?** No, only the one that each further reading closes with the network. So if two later readings agree with each other and not with the earliest, all three are suspects, and the earliest is listed first.
- **Are small errors spread round a loop?** No. Heights come from the earliest connecting readings alone.
- **Can two people have the same name?** Not once they're let in, since the record goes by names. A second John Smith has to add something to his.
- **Can one crew fill a survey?** Yes. Readings that are set aside count toward the 5,000, so a runaway script leaves a chief to start another survey.
- **Does the first screen sum up every survey?** Yes, locked or not, and again after each save. The largest survey takes about 20 ms, so some hundreds of those would stop the screen from loading.
- **May anyone make an account?** Yes, though they see nothing. Each is listed on the Crews screen and can't be removed, and each lock keeps a copy of their name.
- **Can there be several chiefs?** Yes. One server is one mine, and each of its chiefs is in charge of all its surveys.
