// Plays generated days at a mine on the real server and on a plain model of NOTES.md, which have to
// agree on what's refused, on the record and on the files.
import calls { Edit, Seen }
import server/scenarios { TestClient, kill, start }
import ../share/findings { Sheet, Standing, plain_findings }
import ../share/loops { LowRate, Small }
import ../share/measures { Distance, Height, Meters }
import ../share/network { Measurement }
import ../share/survey { ReadingToDecide, Ruling, Setup }
import ./main { play }
import ./names
import ./readings { Report }
import ./rows
import ./testing/accounts { as_seen, crew_named, rename_self, renaming }
import ./testing/mines { Mine, correcting, downloaded_by, open_mine, setting_aside, setting_up }

type Person = chief | ann | bo
type Surveyor = Int where 1 <= it <= 2  // a Person's position
type Shift = Int where 0 <= it <= 1
type Place = Int where 0 <= it <= 3
type Pick = Int where 0 <= it <= 2
type Millimeters = Int where -100_000_000 <= it <= 100_000_000

type Step =
  | report(by: Person, shift: Shift, from: Place, to: Place, difference: Small, distance: Distance?)
  | decide(by: Person, reading: Pick)
  | set_aside_at(by: Person, place: Place)
  | correct(by: Person, reading: Pick, distance: Pick)
  | set_up(by: Person, known: Place, height: Millimeters, allowed_error: Place, rate: LowRate?)
  | set_locked(by: Person, is_locked: Bool)
  | move(who: Surveyor, shift: Shift?)
  | set_role(who: Surveyor, is_chief: Bool)
  | rename_self(by: Person, name: Pick)
  | rename(by: Person, who: Person, name: Pick)
  | rename_crew(shift: Shift)
  | restart

type Steps = List<Step> where 30 <= it.size <= 60

const marker_names: List<Text> = ["BM", "A", "B", "C"]
const wanted_names: List<rows.UserName> = ["bo", "Cy", "Di"]
const wanted_distances: List<Distance> = [80, 500, 10_000]

data Corrected { by: Person, distance: Distance, reason: Text }
data Ruled { by: Person, was_chief: Bool, reason: Text }

data Entry {
  by: Person,
  shift: Shift,
  measured: Measurement,
  reported_distance: Distance?,
  decisions: List<Ruled> = [],
  corrections: List<Corrected> = [],
}

data Called { people: List<Text>, crews: List<Text> }

// `locked_as` is what everyone was called when the survey was locked.
data Model {
  is_chief: List<Bool> = [true, false, false],
  shifts: List<Shift?> = [none, some(0), some(1)],
  called: Called = Called {
    people: ["Chief surveyor", "ann", "bo"],
    crews: ["Day shift", "Night shift"],
  },
  earlier_names: List<(Text, Person)> = [("bo", :bo)],
  locked_as: Called? = none,
  sheet: Sheet = Sheet {
    marker_count: 4,
    known_marker: 0,
    known_height: 100_000,
    allowed_error: 5,
    readings: [],
  },
  entries: List<Entry> = [],
}

// Returns whether the step is allowed. `words` are new for each step.
fn Model.take_step(edit self, step: Step, words: Str) -> Bool {
  is_open = @locked_as is none
  match step {
    :report(by, shift, from, to, difference, distance) => {
      if not (is_open and from != to and @speaks_for(by, shift)) { return false }
      if @sheet.rate is not none and distance is none { return false }
      measured = Measurement { from, to, difference, distance }
      @entries.push(Entry { by, shift, measured, reported_distance: distance })
    }
    :decide(by, reading) => return @decide(by, reading, words)
    :set_aside_at(by, place) => {
      // It's the same as setting each one aside by itself, so long as all of that is allowed.
      var tried = copy self
      for reading, entry in @entries {
        Measurement { from, to, is_set_aside, .. } = entry.measured
        if is_set_aside or (from != place and to != place) { continue }
        if not tried.decide(by, reading, words) { return false }
      }

      if tried.entries == @entries { return false }
      @entries = tried.entries
    }
    :correct(by, reading, pick) => {
      (entry, distance) = (copy @entries.get(reading) else return false, wanted_distances[pick])
      if not (is_open and @is_chief[Int(by)]) or entry.measured.distance == distance {
        return false
      }

      @entries[reading].corrections.push(Corrected { by, distance, reason: words })
      @entries[reading].measured.distance = distance
    }
    :set_up(by, known_marker, known_height, allowed_error, rate) => {
      if not (is_open and @is_chief[Int(by)]) { return false }
      @sheet = Sheet { ..@sheet, known_marker, known_height, allowed_error, rate }
    }
    :set_locked(by, is_locked) => {
      if not @is_chief[Int(by)] { return false }
      if not is_locked { @locked_as = none } else if is_open { @locked_as = @called }
    }
    :move(who, shift) => @shifts[who] = shift
    :set_role(who, is_chief) => @is_chief[who] = is_chief
    :rename_self(by, pick) => return @rename(by, by, wanted_names[pick])
    :rename(by, who, pick) => return @rename(by, who, wanted_names[pick])
    :rename_crew(shift) => @called.crews[shift] = words
    :restart => {}
  }

  true
}

fn Model.decide(edit self, by: Person, reading: Int, words: Str) -> Bool {
  entry = copy @entries.get(reading) else return false
  was_chief = @is_chief[Int(by)]
  would_overrule = not was_chief and entry.decisions.last()?.was_chief == true
  if @locked_as is not none or not @speaks_for(by, entry.shift) or would_overrule { return false }
  if not was_chief and entry.decisions.size >= 6 { return false }
  @entries[reading].decisions.push(Ruled { by, was_chief, reason: words })
  @entries[reading].measured.is_set_aside = not entry.measured.is_set_aside
  true
}

// All three have been let in, so only a chief changes any of their names.
fn Model.rename(edit self, by: Person, who: Person, name: Str) -> Bool {
  is_taken = @earlier_names.any(((earlier, holder)) => earlier == name and holder != who)
  if is_taken or not @is_chief[Int(by)] { return false }
  @earlier_names.push((name, who))
  @called.people[Int(who)] = name
  true
}

fn Model.speaks_for(self, who: Person, shift: Shift) -> Bool {
  @is_chief[Int(who)] or @shifts[Int(who)] == shift
}

fn Model.is_let_in(self, who: Person) -> Bool { @speaks_for(who, 0) or @speaks_for(who, 1) }

// The server, with the model's people and shifts. `first_seen` goes stale as people are renamed,
// which mustn't stop a chief from moving someone who has been let in.
data Real {
  mine: Mine,
  clients: List<TestClient>,
  first_seen: List<Seen<names.Named>>,
  crew_ids: List<Text>,
}

fn Real.take_step(self, step: Step, words: Str) {
  (chief, id) = (@mine.chief, @mine.id)
  shown = chief.send(Server.surveys.get(id))
  match step {
    :report(by, shift, from, to, difference, distance) => {
      (from_id, to_id) = (shown.markers[from].id, shown.markers[to].id)
      report = Report { crew_id: @crew_ids[shift], from_id, to_id, difference, distance }
      _ = @clients[Int(by)].send(Server.readings.report(id, report))
    }
    :decide(by, reading) => {
      decision_count = shown.readings.get(reading)?.decisions.size else 0
      seen = Seen.of(ReadingToDecide { number: reading + 1, decision_count })
      ruling: Ruling = if decision_count % 2 == 0 { :set_aside } else { :put_back }
      reason = rows.Reason.of(words) else never
      @clients[Int(by)].send(Server.decisions.decide(id, seen, ruling, reason))
    }
    :set_aside_at(by, place) => {
      reason = rows.Reason.of(words) else never
      @clients[Int(by)].send(setting_aside(@mine, marker_names[place], reason))
    }
    :correct(by, reading, pick) => {
      reason = rows.Reason.of(words) else never
      @clients[Int(by)].send(correcting(@mine, reading + 1, wanted_distances[pick], reason))
    }
    :set_up(by, known, height, allowed_error, rate) => {
      known_height = Height.of(Meters.units(height)) else never
      known_marker_id = shown.markers[known].id
      _ = @clients[Int(by)].send(setting_up(chief, id, setup => {
        setup = Setup { ..setup, known_marker_id, known_height, allowed_error, rate }
      }))
    }
    :set_locked(by, true) => @clients[Int(by)].send(Server.surveys.lock(id, Seen.of(shown.sheet())))
    :set_locked(by, false) => @clients[Int(by)].send(Server.surveys.unlock(id))
    :move(who, shift) =>
      chief.send(Server.crews.assign(@first_seen[who], shift.map(it => @crew_ids[it])))
    :set_role(who, is_chief) => chief.send(
      Server.people.set_role(@first_seen[who], if is_chief { :chief } else { :surveyor })
    )
    :rename_self(by, pick) => rename_self(@clients[Int(by)], wanted_names[pick])
    :rename(by, who, pick) =>
      _ = @clients[Int(by)].send(renaming(chief, who.name, wanted_names[pick]))
    :rename_crew(shift) => {
      was = rows.CrewName.of(chief.send(Server.crews.list())[shift].name) else never
      name = rows.CrewName.of(words) else never
      _ = chief.send(Server.crews.rename(@crew_ids[shift], Edit.of(was, name)))
    }
    :restart => {
      kill()
      start([])
    }
  }
}

fn expect_same_survey(mine: Mine, model: Model) {
  called = model.locked_as else model.called
  plain = plain_findings(Sheet { ..model.sheet, readings: model.entries.map(it => it.measured) })
  expect mine.readings().map(it => it.decisions.map(made => "{made.by}: {made.reason}"))
    == model.entries.map(
      it => it.decisions.map(made => "{called.people[Int(made.by)]}: {made.reason}")
    )

  for i, reading in mine.readings() {
    entry = model.entries[i]
    expect reading.reported_distance == entry.reported_distance
    expect reading.corrections.map(it => "{it.distance} by {it.by}: {it.reason}")
      == entry.corrections.map(it => "{it.distance} by {called.people[Int(it.by)]}: {it.reason}")
  }

  expect downloaded_by(mine.chief, mine.id, "heights")[1..] == List.filled_by(4, i => {
    height = plain.heights[i].map(it => (F64(it) / 1000.0).to_fixed(3)) else ""
    "{marker_names[i]},{height},{plain.footings[i].label}"
  })

  expect downloaded_by(mine.chief, mine.id, "loops")[1..] == plain.loops.map(it => {
    outcome = if it.sum.abs() > it.allowed { "Fails" } else { "Closes" }
    "{it.number},{it.readings},{it.length},{it.missing},{it.sum},{it.allowed},{outcome}"
  })

  totals = mine.chief.send(Server.surveys.list())[0].totals
  expect [totals.suspects, totals.checked, totals.unchecked, totals.set_aside]
    == Standing.all.map(standing => Int(plain.standings.count(it => it == standing)))

  times = mine.readings().map(it => it.reported_at)
  expect downloaded_by(mine.chief, mine.id, "readings")[1..]
    == List.filled_by(model.entries.size, i => {
      Entry { by, shift, measured, decisions, .. } = model.entries[i]
      course = "{marker_names[measured.from]},{marker_names[measured.to]},{measured.difference}"
      signed = "{called.crews[shift]},{called.people[Int(by)]},{times[i]}"
      reason = if measured.is_set_aside { decisions[decisions.size - 1].reason } else { "" }
      distance = measured.distance.map(it => "{it}") else ""
      "{i + 1},{course},{plain.standings[i].label},{signed},,{reason},{distance}"
    })
}

// Every day starts with a loop, so that there's something to decide on.
const morning: List<Step> = [
  :report(:ann, 0, 0, 1, 4, 80), :report(:bo, 1, 1, 2, -7, none), :report(:ann, 0, 2, 1, 9, 500),
]

test "the server agrees with a plain model of the rules" (steps: Steps) with scenarios {
  set_time_limit(5m)
  play(() => {
    mine = open_mine(marker_names)
    real = Real {
      mine,
      clients: [mine.chief, mine.ann, mine.bo],
      first_seen: Person.all.map(it => as_seen(mine.chief, it.name)),
      crew_ids: [crew_named(mine.chief, "Day shift"), crew_named(mine.chief, "Night shift")],
    }

    var model = Model {}
    for i, step in morning + steps {
      if model.take_step(step, "Step {i}") {
        expect real.take_step(step, "Step {i}") succeeds
      } else {
        expect real.take_step(step, "Step {i}") fails e
          and e.kind is :forbidden | :invalid | :not_found
      }

      expect_same_survey(mine, model)
      for who in Person.all {
        expect (real.clients[Int(who)].send(Server.surveys.get(mine.id)) succeeds)
          == model.is_let_in(who)
      }
    }
  })
}
