import server/scenarios
import ./account { joined, signed_in }
import ./main { play }

with scenarios

test "a chief forms crews, and no two have the same name" {
  play(() => {
    chief = signed_in("chief")
    for name in ["Day shift", " Night shift "] { _ = chief.send(Server.crews.add(name)) }
    expect chief.send(Server.crews.add("day SHIFT")) fails e
      and e.message == "There's already a crew called Day shift."
    expect chief.send(Server.crews.list()).map(crew => crew.name) == ["Day shift", "Night shift"]
  })
}

test "nobody else forms a crew" {
  play(() => {
    expect joined("ann").send(Server.crews.add("Day shift")) fails e
      and e.message == "Only a chief surveyor can form a crew."
  })
}
