// The form in which a chief renames a marker, a crew or a person.
import calls { Edit }
import test_tabs { BrowserTab, css }
import server/scenarios { wait }
import ./account
import ./crews
import ./main { play }
import ./markers
import ./surveys
import ./testing/accounts { crew_named }
import ./testing/mines { Mine, marker, open_mine }

with scenarios, test_tabs

table Kind | name_at_first: Str | menu: Str          | longest: Int {
  marker   | "A"                | "Change A"         | 24
  crew     | "Day shift"        | "Change Day shift" | 40
  person   | "ann"              | "Account of ann"   | 100
}

const field = "dialog input"

fn open_rename_form(mine: Mine, kind: Kind) -> BrowserTab {
  tab = mine.chief.open_tab(if kind is :marker { "/surveys/{mine.id}/markers" } else { "/people" })
  tab.click(kind.menu)
  tab.click("Rename")
  tab
}

fn saved_name(mine: Mine, kind: Kind) -> Text {
  match kind {
    :marker => mine.ann.send(Server.surveys.get(mine.id)).markers[1].name
    :crew => mine.ann.send(Server.account.me()).crew else "no crew"
    :person => mine.ann.send(Server.account.me()).name
  }
}

fn rename_on_another_device(mine: Mine, kind: Kind) {
  Mine { chief, id, .. } = mine
  match kind {
    :marker =>
      _ = chief.send(Server.markers.rename(id, marker(chief, id, "A").id, Edit.of("A", "Ramp 2")))
    :crew => _ = chief.send(
      Server.crews.rename(crew_named(chief, "Day shift"), Edit.of("Day shift", "Ramp 2"))
    )
    :person => mine.rename("ann", "Ramp 2")
  }
}

fn each_kind() -> Kind { Kind.all[each(0..Kind.all.size)] }

test "each form has its own title and hint, and starts with the name" {
  play(() => {
    kind = each_kind()
    hints: List<Text> = match kind {
      :marker => ["Its readings stay with it."]
      :crew => []
      :person => [
        "It's shown beside their readings, old and new, except in surveys that are locked.",
      ]
    }

    tab = open_rename_form(open_mine(), kind)
    expect tab.texts(css("dialog h2")) == ["Rename {kind.name_at_first}"]
    expect tab.texts(css("dialog .field > .muted")) == hints
    expect tab.value(css(field)) == kind.name_at_first and tab.is_focused(css(field))
  })
}

test "a form doesn't undo a rename from another device, whether or not the page had heard" {
  play(() => {
    (mine, kind) = (open_mine(), each_kind())
    tab = open_rename_form(mine, kind)
    tab.type(css(field), "Ramp 1")
    rename_on_another_device(mine, kind)
    wait(each(0s, 15s))
    tab.click("Save")
    expect tab.has_text(css("dialog"), "changed")
    tab.click("Cancel")
    expect tab.count(css("dialog")) == 0 and saved_name(mine, kind) == "Ramp 2"
  })
}

test "each kind of name has its own limit, and the longest is saved, even if the reply is lost" {
  play(() => {
    (mine, kind) = (open_mine(), each_kind())
    tab = open_rename_form(mine, kind)
    for typed in [" ", "x".repeat(kind.longest + 1)] {
      tab.type(css(field), typed)
      tab.click("Save")
      expect tab.texts(css(".field-error")) == ["Enter a name of up to {kind.longest} characters."]
    }

    tab.set_network(each(:ok, :lost_reply(1)))
    tab.type(css(field), "x".repeat(kind.longest))
    tab.click("Save")
    wait(15s)
    expect tab.count(css("dialog")) == 0 and saved_name(mine, kind) == "x".repeat(kind.longest)
  })
}

test "a name that's taken is refused in the form, which keeps what was typed" {
  play(() => {
    (kind, typed, words) = each(
      (Kind.marker, "b", "There's already a marker called B."),
      (Kind.crew, "night shift", "There's already a crew called Night shift."),
      (Kind.person, "Bo", "Someone else is or was called Bo."),
    )

    tab = open_rename_form(open_mine(), kind)
    tab.type(css(field), typed)
    tab.click("Save")
    expect tab.has_text(css("dialog .form-error"), words) and tab.value(css(field)) == typed
  })
}
