// When two markers' names, or two crews', count as the same.
import calls { Edit }
import server/scenarios
import ../share/survey { MarkerName }
import ./crews
import ./main { play }
import ./markers
import ./rows { CrewName }
import ./testing/accounts { crew_named, signed_in }
import ./testing/mines { marker, start_survey }
import ./testing/samples { chars_with }

with scenarios

test "markers' names are compared ignoring case in any alphabet" {
  play(() => {
    chief = signed_in("chief")
    (first, second) = each(("Ö1", "ö1"), ("ö1", "Ö1"))
    expect chief.send(Server.markers.add(start_survey(chief, [first]), [second])) fails e
      and e.message == "There's already a marker called {first}."
  })
}

test "a marker or a crew can't be added again with a space doubled, which a screen doesn't show" {
  play(() => {
    chief = signed_in("chief")
    (id, _) = (start_survey(chief, ["Ramp 1"]), crew_named(chief, "Day shift"))
    expect chief.send(Server.markers.add(id, ["Ramp  1"])) fails e
      and e.message == "There's already a marker called Ramp 1."
    expect chief.send(Server.crews.add("Day  shift")) fails e
      and e.message == "There's already a crew called Day shift."
  })
}

test "no kind of space, and nothing invisible, makes a marker's or a crew's name a new one" {
  play(() => {
    chief = signed_in("chief")
    (id, crew_id) = (start_survey(chief, ["A 1", "A1", "B"]), crew_named(chief, "B"))
    (marker_id, _) = (marker(chief, id, "B").id, crew_named(chief, "A 1"))

    // This leaves out the invisible characters of Unicode's last planes, which are thousands.
    invisible = chars_with("Default_Ignorable_Code_Point").filter(char => char <= '\u{ffff}')
    twins = chars_with("White_Space").map(space => "A{space}1")
      + (invisible + chars_with("White_Space")).flat_map(char => ["A {char}1", "A 1{char}"])
    for twin in twins {
      (marker_name, crew_name) = (MarkerName.of(twin) else never, CrewName.of(twin) else never)
      replies = [
        chief.post_call(Server.markers.add(id, [twin])),
        chief.post_call(Server.markers.rename(id, marker_id, Edit.of("B", marker_name))),
        chief.post_call(Server.crews.add(crew_name)),
        chief.post_call(Server.crews.rename(crew_id, Edit.of("B", crew_name))),
      ]

      expect replies.all(reply => reply.contains("called A 1."))
    }
  })
}
