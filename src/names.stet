// What people and crews are called now, when two names count as one, and who holds each person's.
// locked_names.stet has what a locked survey calls them.
import calls { Seen }
import unicode
import ./rows { UserName }
import ./state { State }

// ## Looking up a name

pub const no_name: UserName = "Someone who has left"

pub fn of_person(db: State, user_id: Str) -> UserName { db.names.get(user_id) else no_name }

// For a change, which is refused if they've left.
pub fn find(db: State, user_id: Str) -> UserName {
  db.names.get(user_id) else fail calls.not_found("That person no longer has an account.")
}

pub fn of_crew(db: State, crew_id: Str) -> Text {
  db.crews.get(crew_id)?.name else panic("a crew is never removed")
}

// ## Comparing names
// Two names count as one if they have the same key. The store files names under these keys.

// People's names are compared by their letters and digits alone, ignoring case.
pub fn person_key(name: Str) -> Text {
  var letters = ""
  for char in unicode.nfkc(name).chars {
    if unicode.is_word_char(char) and not unicode.is_default_ignorable(char) {
      letters.push_char(char)
    }
  }

  unicode.name_key(letters)
}

// A label is a marker's name or a crew's. Those are compared ignoring case, how wide their spaces
// are and what's invisible. Punctuation counts, since "1.10" and "11.0" are two markers.
pub fn label_key(name: Str) -> Text {
  var visible = ""
  for char in name.chars {
    if not unicode.is_default_ignorable(char) { visible.push_char(char) }
  }

  unicode.name_key(unicode.words(visible).join(" "))
}

expect label_key(" Ramp\u{a0} 1\u{200b}") == label_key("ramp 1")
  and label_key("1.10") != label_key("11.0")

// ## Holding a person's name
// The record says who did what by name, so a name has to mean one person. Someone holds their name
// from when they're let in, and goes on holding each that they've had, since locked surveys and
// downloaded files still show those. No comparison can tell which names look alike, so from then on
// only a chief changes it.
//
// Before that they may call themselves anything, since a refusal would tell a stranger who works
// here.

// None is ever given up, so without a limit one person could fill the server.
const most_names = 20

pub fn holds_own(db: State, user_id: Str) -> Bool {
  db.names.get(user_id) is some(name) and db.name_holders.get(person_key(name)) == user_id
}

// Whether someone has ever been in a crew or been a chief, even if they've been shut out since.
pub fn was_let_in(db: State, user_id: Str) -> Bool {
  holds_own(db, user_id)
    or db.name_sharers.has(user_id)
    or db.memberships.has(user_id)
    or db.is_on_record(user_id)
}

// An invitation that's withdrawn leaves no account, and frees its name.
fn is_free_for(db: State, user_id: Str, name: Str) -> Bool {
  holder = db.name_holders.get(person_key(name)) else return true
  holder == user_id or not db.names.has(holder)
}

// Whether a character can have the letters round it drawn in another order.
fn is_direction_mark(char: Char) -> Bool {
  char is '\u{61c}' | '\u{200e}' | '\u{200f}' | '\u{202a}'..='\u{202e}' | '\u{2066}'..='\u{2069}'
}

pub fn set(edit db: State, user_id: Str, name: UserName) {
  has_to_hold = was_let_in(db, user_id)
  db.names.put(user_id, name)
  if has_to_hold { take_name(edit db, user_id, name) }
}

// Makes someone the holder of the name that they have now, or refuses. One that they already hold
// isn't judged again.
pub fn hold(edit db: State, user_id: Str) {
  name = find(db, user_id)
  if not holds_own(db, user_id) { take_name(edit db, user_id, name) }
}

fn take_name(edit db: State, user_id: Str, name: Str) {
  if person_key(name).is_empty() or name.chars.any(is_direction_mark) {
    fail calls.invalid("Each person needs a name that others can read.")
  }

  if not is_free_for(db, user_id, name) {
    fail calls.invalid(
      "Someone else is or was called {name}. Each person needs a name of their own."
    )
  }

  if db.name_holders.get(person_key(name)) == user_id { return }
  if db.count_names_held(user_id) >= most_names {
    fail calls.invalid(
      "Each person can have up to {most_names} names in all. Go back to an earlier one."
    )
  }

  db.name_holders.put(person_key(name), user_id)
}

// Someone, as a chief was shown them.
pub data Named { id: Text, name: UserName }

// Call this before letting someone in. A newcomer can change their name at any moment, and it's
// the chief who judges whether it looks like another's.
pub fn check_as_seen(db: State, seen: Seen<Named>) {
  id = seen.value.id
  if was_let_in(db, id) { return }
  seen.check_unchanged(
    Named { id, name: find(db, id) },
    message: "This person's name has just changed. Look again before you let them in.",
  )
}

// Call this before putting anything on the record in someone's name.
pub fn check_holds_own(db: State, user_id: Str) {
  if not holds_own(db, user_id) {
    fail calls.invalid("Someone else has your name too. Ask a chief surveyor for another.")
  }
}

// Names a new account that mustn't be refused, and puts a number after the name if it's taken.
pub fn give_first(edit db: State, user_id: Str, name: UserName) {
  var free = name, number = 1
  while not is_free_for(db, user_id, free) {
    number += 1
    free = UserName.of("{name} {number}") else panic("only short names are numbered")
  }

  db.names.insert(user_id, free)
  db.name_holders.put(person_key(free), user_id)
}
