import tasks
import test_tabs { css }
import server/scenarios { TestClient, anonymous, checkpoint, kill, start, wait }
import ./main { play }
import ./reset
import ./testing/accounts {
  Removal, accept, as_seen, crew_named, id_of, invited, listed_person, mailed_code, renaming,
  send_invitation, signed_in,
}

test "a chief invites another, demotes them, and disables them" with scenarios, test_tabs {
  play(() => {
    (office, since) = (signed_in("chief").open_tab("/"), checkpoint())
    office.click("Crews")
    office.click("Invite someone")
    office.type("Their name", "ann")
    office.type("Their email", "ann@example.com")
    office.type("Their role", "Chief surveyor")
    office.click("Invite")
    anonymous().send(Server.reset.set_password(mailed_code("ann", since), "a-password"))

    ann = signed_in("ann")
    expect ann.send(Server.people.list()).size == 2
    office.click("Account of ann")
    office.click("Make surveyor")
    expect ann.send(Server.people.list()) fails e and e.kind is :forbidden
    office.click("Account of ann")
    office.click("Disable")
    expect ann.send(Server.people.list()) fails e and e.kind is :signed_out
  })
}

test "a surveyor can't give a role, or change an account" with scenarios {
  play(() => {
    ((ann, _), (_, bo_id)) = (invited("ann"), invited("bo"))
    inviting = Server.people.invite("cy", "cy@example.com", :chief, none)
    expect ann.send(inviting) fails e and e.kind is :forbidden
    expect ann.send(Server.people.set_role(as_seen(signed_in("chief"), "ann"), :chief)) fails e
      and e.kind is :forbidden
    expect ann.send(Server.people.set_disabled(bo_id, true)) fails e and e.kind is :forbidden
  })
}

test "a chief can disable another, even the first, but not themselves" with scenarios {
  play(() => {
    ((ann, ann_id), first) = (invited("ann", :chief), signed_in("chief"))
    ann.send(Server.people.set_disabled(id_of(ann, "chief"), true))
    expect first.send(Server.people.list()) fails e and e.kind is :signed_out
    expect ann.send(Server.people.set_disabled(ann_id, true)) fails e and e.kind is :forbidden
  })
}

type Invitee = cy | di

type Event =
  | invite(who: Invitee, called: Invitee, role: Role, is_in_crew: Bool)
  | withdraw(who: Invitee)
  | open_link(who: Invitee)

type Events = List<Event> where 10 <= it.size <= 25

// `code` is from their latest link, which is kept after it has stopped working.
data Invited { id: Text = "", code: Text = "", is_open: Bool = false, has_joined: Bool = false }

// The request search can't reach `withdraw` or `set_password`, since it can't follow a mailed code
// or an invitee's id.
test "an invitation can be accepted or withdrawn just while it's open" (events: Events)
    with scenarios {
  set_time_limit(5m)
  play(() => {
    chief = signed_in("chief")
    crew_id = crew_named(chief, "Days")
    var invitations = List.filled(2, Invited {})
    for event in events {
      match event {
        :invite(who, called, role, is_in_crew) => {
          (since, name) = (checkpoint(), UserName.of(called.name) else never)
          crew = if is_in_crew { some(copy crew_id) } else { none }
          chief.send(Server.people.invite(name, "{who.name}@example.com", role, crew)) catch e {
            expect if invitations[Int(who)].has_joined {
              e.code == "taken"
            } else {
              e.message.contains("needs a name of their own")
            }

            continue
          }

          (id, code) = (id_of(chief, who.name), mailed_code(who.name, since))
          expect not invitations[Int(who)].has_joined
          invitations[Int(who)] = Invited { id, code, is_open: true }
        }
        :withdraw(who) => {
          edit invitation = invitations[Int(who)]
          status = chief.post_call(Server.people.withdraw(invitation.id)).status()
          expect status
            == if invitation.is_open { 200 } else if invitation.has_joined { 409 } else { 404 }
          invitation.is_open = false
        }
        :open_link(who) => {
          edit invitation = invitations[Int(who)]
          status =
            anonymous().post_call(Server.reset.set_password(invitation.code, "a-password")).status()
          expect status == if invitation.is_open { 200 } else { 400 }
          invitation.has_joined = invitation.has_joined or invitation.is_open
          invitation.is_open = false
        }
      }

      everyone = chief.send(Server.people.list())
      let_in = everyone.filter(it => it.role is :chief or it.crew_id is not none)
      expect everyone.size == 1 + invitations.count(it => it.is_open or it.has_joined)
      expect Set.of(let_in.map(it => it.name)).size == let_in.size
      expect chief.send(Server.crews.list())[0].members.size
        == everyone.count(it => it.crew_id is not none)
    }
  })
}

// ## The invitations of a chief who is disabled or demoted

fn everyone(chief: TestClient) -> List<Text> {
  chief.send(Server.people.list()).map(it => Text(it.name)).sorted()
}

fn is_mailed_a_new_link(name: Str) -> Bool {
  wait(11m)  // Nobody is mailed twice in ten minutes.
  since = checkpoint()
  anonymous().send(Server.reset.send_link("{name}@example.com"))
  wait(1m)
  not since.outgoing_calls("MAIL {name}@example.com").is_empty()
}

test "a chief's open invitations end for good when they're disabled or demoted" with scenarios {
  play(() => {
    (chief, (eve, _)) = (signed_in("chief"), invited("eve", :chief))
    accept(send_invitation(eve, "fay", :surveyor))
    to_gus = send_invitation(eve, "gus", :chief)
    to_hal = send_invitation(eve, "hal", :surveyor, crew_named(chief, "Day shift"))
    to_ida = send_invitation(chief, "ida", :surveyor)
    kill()
    start([])

    removal = each(Removal.disable, Removal.demote)
    for call in [removal.call(as_seen(chief, "eve")), removal.undoing(as_seen(chief, "eve"))] {
      chief.send(call)
      expect accept(to_gus) fails _
      expect accept(to_hal) fails _
      expect not is_mailed_a_new_link("gus") and not is_mailed_a_new_link("hal")
      expect everyone(chief) == ["Chief surveyor", "eve", "fay", "ida"]
      expect chief.send(Server.crews.list())[0].members.is_empty()
    }

    accept(to_ida)
    accept(send_invitation(chief, "gus", :chief))
    for name in ["fay", "gus", "ida"] {
      expect signed_in(name).send(Server.account.me()).name == name
    }
  })
}

test "the Crews screen says who sent each open invitation" with scenarios, test_tabs {
  play(() => {
    (chief, (eve, _)) = (signed_in("chief"), invited("eve", :chief))
    accept(send_invitation(eve, "fay", :surveyor))
    _ = send_invitation(eve, "gus", :chief)
    _ = send_invitation(eve, "hal", :surveyor, crew_named(chief, "Day shift"))
    _ = send_invitation(chief, "ida", :surveyor)
    _ = chief.send(renaming(chief, "eve", "Eve Ng"))

    expect chief.open_tab("/people").texts(css(".sender"))
      == ["Sent by Eve Ng", "Sent by Eve Ng", "Sent by Chief surveyor"]
  })
}

test "an invitation is its last sender's, and disabling a surveyor ends none" with scenarios {
  play(() => {
    (chief, (eve, eve_id)) = (signed_in("chief"), invited("eve", :chief))
    (_, fay_id) = invited("fay")
    _ = send_invitation(eve, "gus", :chief)
    to_gus = send_invitation(chief, "gus", :chief)
    chief.send(Server.people.set_disabled(eve_id, true))
    chief.send(Server.people.set_disabled(fay_id, true))
    expect accept(to_gus) succeeds
  })
}

test "no invitation slips in while its sender is being disabled or demoted" with scenarios {
  play(() => {
    (chief, (eve, _)) = (signed_in("chief"), invited("eve", :chief))
    removing = each(Removal.disable, Removal.demote).call(as_seen(chief, "eve"))
    simulate(only: [], () => {
      _ = tasks.map_index(4, i => {
        if i == 2 { return chief.post_call(removing) }
        eve.post_call(Server.people.invite("gus{i}", "gus{i}@example.com", :chief, none))
      })

      expect everyone(chief) == ["Chief surveyor", "eve"]
    })
  })
}

// A plain model of NOTES.md. `sender` is there until they accept, and `code` is from their latest
// link, which is kept after it has stopped working.
data Account {
  role: Role,
  sender: Text? = none,
  code: Text = "",
  is_link_good: Bool = false,
  is_disabled: Bool = false,
}

fn Account.is_in_charge(self) -> Bool { @role is :chief and @sender is none and not @is_disabled }

type Deed = invite(Role) | give(Role) | set_disabled(Bool) | open_link | restart
type Someone = eve | flo | cy | di

// `by` picks one of the chiefs who are in charge at the time.
data Turn { by: u8, deed: Deed, to: Someone }

type Turns = List<Turn> where 25 <= it.size <= 40

fn Turn.take_in(self, edit accounts: Map<Text, Account>, by: Str) {
  (actor, name) = (signed_in(by), @to.name)
  if @deed is :invite(role) {
    if accounts.get(name) is some(known) and (known.sender is none or known.is_disabled) { return }
    code = send_invitation(actor, UserName.of(name) else never, role)
    accounts[name] = Account { role, sender: by, code, is_link_good: true }
    return
  }

  edit account = accounts.get(name) else return
  match @deed {
    :give(role) => {
      actor.send(Server.people.set_role(as_seen(actor, name), role))
      account.role = role
    }
    :set_disabled(is_disabled) => {
      actor.send(Server.people.set_disabled(id_of(actor, name), is_disabled))
      account.is_disabled = is_disabled
      if is_disabled { account.is_link_good = false }
    }
    :open_link if account.is_link_good => {
      accept(account.code)
      (account.sender, account.is_link_good) = (none, false)
    }
    :restart => {
      kill()
      start([])
    }
    else => {}
  }
}

test "an invitation lasts just as long as its last sender stays in charge" (turns: Turns)
    with scenarios {
  set_time_limit(5m)
  play(() => {
    chief = signed_in("chief")
    var accounts = Map<Text, Account>()
    for name in ["eve", "flo"] { _ = invited(name, :chief) }
    for name in ["chief", "eve", "flo"] { accounts[name] = Account { role: :chief } }

    for turn in turns {
      actors = accounts.keys().filter(it => accounts[it].is_in_charge() and it != turn.to.name)
      turn.take_in(edit accounts, by: actors[Int(turn.by) % actors.size])
      for name, account in copy accounts {
        if account.sender is some(sender) and not accounts[sender].is_in_charge() {
          expect accept(account.code) fails _
          _ = accounts.swap_remove(name)
        }
      }

      expect chief.send(Server.people.list()).size == accounts.size
      for name, account in accounts {
        shown = listed_person(chief, name)
        expect (shown.role, shown.is_invited, shown.is_disabled)
          == (account.role, account.sender is not none, account.is_disabled)
        expect shown.sender == account.sender.map(it => listed_person(chief, it).name)
      }
    }
  })
}
