// Who may see and do what. Queries and mutations don't test the user themselves.
import calls
import server/backend { User }
import ./roles

// Refuses anyone but a chief. `deed` ends the sentence that tells them so.
pub fn check_chief(user: User, deed: Str) {
  claim succeeds == roles.is_chief(user.role)

  if not roles.is_chief(user.role) { fail calls.forbidden("Only a chief surveyor can {deed}.") }
}
