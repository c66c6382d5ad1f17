// The server's routes.
import server/backend
import server/http
import server/members { Members }
import server/password_reset
import ./account
import ./account_mail
import ./activity
import ./backlog
import ./board
import ./corrections
import ./mix
import ./people
import ./periods
import ./register
import ./reset
import ./state { database }
import ./steering
import ./turns

// To keep one user from filling the server, add `calls_per_tenant` (`stet doc OVERLOAD`).
pub fn config() -> http.Config {
  http.Config {
    logged_params: ["id"],  // The log shows each mutation's id, so it mustn't be a secret.
  }
}

// A file's add_routes serves its queries and mutations.
pub fn add(edit router: backend.Router) {
  // A member's record has their email address, so only the routes for accounts may look one up.
  claim never uses Members.get except [add_account_routes]
  claim never uses Members.list except [add_account_routes]
  claim never uses Members.by_name except [add_account_routes]
  claim never uses Members.any_by_name except [add_account_routes]

  // These log what they do, keep track of who sent each invitation, and end those of an owner who
  // is removed.
  claim never uses password_reset.invite except [people.InviteRequest.save]
  claim never uses members.set_role except [people.InviteRequest.save, people.set_role]
  claim never uses members.disable except [people.set_disabled]
  claim never uses members.enable except [people.set_disabled]
  claim never uses members.withdraw_invitation except [
    people.withdraw,
    people.set_role,
    people.set_disabled,
  ]
  claim never uses members.remove_account

  add_account_routes(edit router)
  activity.add_routes(edit router)
  backlog.add_routes(edit router)
  board.add_routes(edit router)
  corrections.add_routes(edit router)
  mix.add_routes(edit router)
  periods.add_routes(edit router)
  register.add_routes(edit router)
  steering.add_routes(edit router)
  turns.add_routes(edit router)
}

// access.tests looks for an address in what these send.
fn add_account_routes(edit router: backend.Router) {
  account.add_routes(edit router)
  people.add_routes(edit router)
  reset.add_routes(edit router)
  backend.add_sign_out(edit router, database)
  router.background(() => account_mail.send_links(database))
}

// Says who sent each request.
pub fn identify(request: backend.Credentials) -> backend.Identity {
  backend.identify(request, database.members())
}
