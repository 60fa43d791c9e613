// Most of these start the real server on data that's saved as the first release saved it.
import test_tabs { css }
import server/scenarios { TestClient, checkpoint, kill, start }
import ./account
import ./crews
import ./main { play }
import ./people
import ./readings { Report }
import ./rows { UserName }
import ./surveys
import ./testing/accounts {
  Removal, accept, as_seen, ask_a_chief, is_taken, mailed_code, rename_self, renaming, signed_in,
}
import ./testing/first_release { first_accounts, names_with_second_bo, start_on_first_data }
import ./testing/mines { Mine, correcting, downloaded, downloaded_by }
import ./testing/samples { sample_state }

with scenarios

test "a survey that the first release locked gets its names, once" {
  var db = sample_state()
  db.locked_names.remove("locked")
  keep_missing_names(edit db)
  db.names.put("ann", "Ann Okafor")
  keep_missing_names(edit db)
  expect locked_names.person_on_record(db, locked_names.kept_by(db, "locked"), "ann") == "ann"
  expect locked_names.person_on_record(db, locked_names.kept_by(db, "open"), "ann") == "Ann Okafor"
}

test "the first release's people hold their names, and one that's shared goes to the oldest" {
  var db = sample_state()
  db.name_holders.clear()
  db.names.put("bo", "Ann")
  hold_earlier_names(edit db, let_in: Set.of(["al", "bo"]))
  expect ["ann", "al", "bo", "chief", "mal"].map(id => names.holds_own(db, id))
    == [true, true, false, true, false]
  expect names.check_holds_own(db, "bo") fails e
    and e.message == "Someone else has your name too. Ask a chief surveyor for another."
  expect names.hold(edit db, "bo") fails _

  names.set(edit db, "bo", "bo")
  expect names.holds_own(db, "bo")
}

// ## Through a start

fn chief_renames(account: Str, name: UserName) {
  chief = signed_in("chief")
  _ = chief.send(renaming(chief, account, name))
}

// Who reported a survey's reading, and who set it aside.
fn on_record(survey_id: Str) -> List<Text> {
  reading = copy signed_in("chief").send(Server.surveys.get(survey_id)).readings[0]
  [reading.reporter, reading.decisions[0].by]
}

test "a start keeps the first release's names apart, and its locked surveys as they were" {
  play(() => {
    start_on_first_data()
    expect chief_renames("ann", each("Chief surveyor", "Bo", "Di", "Ed")) fails e
      and e.kind is :invalid

    chief = signed_in("chief")
    chief.send(Server.crews.assign(as_seen(chief, "di"), "day"))
    chief_renames("di", "Di Moss")
    expect on_record("open") == ["Di Moss", "Ed"] and on_record("locked") == ["Di", "Ed"]
  })
}

test "a survey that was already locked has its heights doubted, and keeps its figures and record" {
  play(() => {
    start_on_first_data()
    ann = signed_in("ann")
    expect downloaded_by(ann, "failed", "heights")[1..] == [
      "A,101.200,In doubt",
      "B,101.700,In doubt",
      "BM,100.000,Known",
      "C,100.300,Checked",
      "D,101.740,In doubt",
      "E,100.310,Unchecked",
    ]

    expect downloaded_by(ann, "failed", "readings")[1..]
      == [
        "1,BM,A,1200,Checked",
        "2,A,BM,-1201,Checked",
        "3,A,B,500,Checked",
        "4,B,A,-500,Checked",
        "5,B,BM,-1790,Suspect",
        "6,BM,B,1791,Suspect",
        "7,BM,C,300,Checked",
        "8,C,BM,-300,Checked",
        "9,B,D,40,Unchecked",
        "10,C,E,10,Unchecked",
      ].map(row => "{row},Day shift,Di,1970-01-01T00:00:00.000Z,,,")
  })
}

fn short_survey() -> Mine {
  Mine { chief: signed_in("chief"), ann: signed_in("ann"), bo: signed_in("bo"), id: "short" }
}

test "an old survey opens with no rate and no distances, and a chief can give it both" {
  play(() => {
    start_on_first_data()
    mine = short_survey()
    expect mine.ann.send(Server.surveys.get(mine.id)).setup.rate is none
    expect downloaded(mine, "readings")[1..].all(row => row.ends_with("Z,,,"))
    expect downloaded(mine, "loops")[1..] == ["2,2,0,2,-8,3,Fails"]

    _ = mine.chief.send(mine.rating(12))
    expect downloaded(mine, "loops")[1..] == ["2,2,0,2,-8,3,Fails"]
    expect mine.ann_reports("BM", "A", 1200) fails e and e.message.contains("enter the distance")

    mine.chief.send(correcting(mine, 1, 250))
    expect downloaded(mine, "loops")[1..] == ["2,2,250,1,-8,6,Fails"]
    mine.chief.send(correcting(mine, 2, 250))
    expect downloaded(mine, "loops")[1..] == ["2,2,500,0,-8,8,Closes"]
    expect downloaded(mine, "heights").has("A,101.200,Checked")
  })
}

test "someone who shared a name and was shut out can't put their reading in the chief's name" {
  play(() => {
    start_on_first_data(names_with_second_bo("di"))
    expect rename_self(signed_in("di"), each("Chief surveyor", "Di")) fails e
      and e.message == ask_a_chief
    expect chief_renames("di", "Chief surveyor") fails e and e.kind is :invalid
    expect on_record("open") == ["Bo", "Ed"]

    // She needs a name of her own to be let in again.
    chief_renames("di", "Di")
    chief = signed_in("chief")
    expect chief.send(Server.crews.assign(as_seen(chief, "di"), "day")) succeeds
  })
}

test "someone who shared a name, and is on no record, isn't a newcomer once they're shut out" {
  play(() => {
    start_on_first_data(names_with_second_bo("cy"))
    (chief, cy) = (signed_in("chief"), signed_in("cy"))
    report = Report { crew_id: "day", from_id: "bm", to_id: "a", difference: 7 }
    expect cy.send(Server.readings.report("open", report)) fails e
      and e.message == "Someone else has your name too. Ask a chief surveyor for another."

    for move in [Move.out_of_crew, Move.restart] {
      move.make(chief, "cy", 0)
      expect rename_self(cy, "Cy") fails e and e.message == ask_a_chief
    }

    chief_renames("cy", "Cy")
    Move.into_crew.make(chief, "cy", 0)
    expect cy.send(Server.readings.report("open", report)) == 2
  })
}

test "a third person can't take a name that two people shared" {
  play(() => {
    start_on_first_data(names_with_second_bo("di"))
    expect chief_renames("ann", "Bo") fails e and e.kind is :invalid
  })
}

test "someone who was still waiting can change their name, and hasn't used it up" {
  play(() => {
    start_on_first_data()
    expect rename_self(signed_in("mal"), "Mal Reed") succeeds
    expect chief_renames("ann", "Mal") succeeds
  })
}

test "an old invitation has no known sender, and ends when any chief is disabled or demoted"
    with test_tabs {
  play(() => {
    since = checkpoint()
    start_on_first_data()
    (chief, code) = (signed_in("chief"), mailed_code("gus", since))
    (removal, is_chief) = (each(Removal.disable, Removal.demote), each(false, true))
    if is_chief { Move.make_chief.make(chief, "ann", 0) }
    expect chief.open_tab("/people").texts(css(".sender")) == ["Sender unknown"]

    chief.send(removal.call(as_seen(chief, "ann")))
    expect chief.send(Server.people.list()).any(it => it.name == "Gus") == not is_chief
    if is_chief { expect accept(code) fails _ } else { accept(code) }
  })
}

type Pick = Int where 0 <= it <= 4
type Account = Int where 0 <= it <= 6

// Mal doesn't count, since he's in no crew and on no record.
test "whatever the first release's people were called, none takes a name that was only others'" (
  first_picks: [Pick; 7],
  turns: [Account; 7],
) {
  set_time_limit(5m)
  play(() => {
    start_on_first_data(first_picks.map(pick => "Name {pick}"))
    var known_as = List.filled_by(7, who => (Int(who), Int(first_picks[who])))
    known_as.retain(((who, _)) => first_accounts[who] != "mal")
    chief = signed_in("chief")
    for who in turns {
      for pick in 0..=4 {
        name = UserName.of("Name {pick}") else never
        _ = chief.send(renaming(chief, first_accounts[who], name)) catch refusal {
          expect refusal.kind is :invalid
          continue
        }

        if first_accounts[who] == "mal" { continue }
        expect known_as.has((who, pick)) or known_as.all(((_, other)) => other != pick)
        known_as.push((who, pick))
      }
    }
  })
}

type Move = into_crew | out_of_crew | make_chief | make_surveyor | chief_renames | restart

// A name is often shared here, and only one of those who share it can hold it.
test "whatever becomes of the first release's people, just chiefs and newcomers rename themselves" (
  first_picks: [Pick; 7],
  moves: [(Account, Move); 10],
) {
  set_time_limit(5m)
  play(() => {
    start_on_first_data(first_picks.map(pick => "Name {pick}"))
    (chief, clients) = (signed_in("chief"), first_accounts.map(account => signed_in(account)))
    var was_let_in = first_accounts.map(account => account != "mal")
    for i, (who, move) in moves {
      if first_accounts[who] != "chief" {
        _ = move.make(chief, first_accounts[who], i) catch refusal { expect is_taken(refusal) }
      }

      me = clients[who].send(Server.account.me())
      was_let_in[who] = was_let_in[who] or me.is_let_in
      if me.is_chief or not was_let_in[who] {
        expect rename_self(clients[who], UserName.of("Own {i}") else never) succeeds
      } else {
        expect rename_self(clients[who], UserName.of("Own {i}") else never) fails e
          and e.message == ask_a_chief
      }
    }
  })
}

fn Move.make(self, chief: TestClient, account: Str, number: Int) {
  seen = as_seen(chief, account)
  match self {
    :into_crew => chief.send(Server.crews.assign(seen, "day"))
    :out_of_crew => chief.send(Server.crews.assign(seen, none))
    :make_chief => chief.send(Server.people.set_role(seen, :chief))
    :make_surveyor => chief.send(Server.people.set_role(seen, :surveyor))
    :chief_renames => chief_renames(account, UserName.of("Given {number}") else never)
    :restart => {
      kill()
      start(["DATA=first"])
    }
  }
}
