// Starts the server, which embeds the built page. Its settings are HOST, PORT, HOSTS, DATA,
// STET_BEHIND_PROXY, ADMIN_EMAIL, ADMIN_PASSWORD and those in mail_settings.stet.

import cores
import settings
import system
import server/backend
import server/built_page
import server/compression
import server/config
import server/earlier_pages
import server/http
import server/members
import server/private_rows
import server/saved_state
import ./access
import ./account
import ./history
import ./news_mail
import ./news_mail_ledger
import ./news_mail_rounds
import ./people
import ./privacy  // so that its claims are proved
import ./routes
import ./state { database }
import ./suggestions

// Nothing else can look inside a private row.
claim never uses private_rows.read_as except [
  access.own,
  access.following_to_email,
  access.suggestion_to_answer,
]

// Someone's follows are only read without them in order to email them.
claim never uses access.following_to_email except [
  news_mail_rounds.look_at_batch,
  news_mail_ledger.owed,
  news_mail_ledger.edit_following,
]

claim never uses news_mail_ledger.owed except [news_mail.send, news_mail_ledger.mark_unconfirmed]

// A bare name only goes to its owner, or beside its email address in the moderators' list.
claim never uses account.name_of except [account.introduce, account.my_name, people.list]

// An email address only goes with the moderators' lists of all reports and of waiting suggestions.
claim never uses access.email_of except [history.everyones, suggestions.waiting]

// So that nobody is disabled or demoted without their invitations ending. `Invitation.save` only
// sets an invitee's role, and they've sent none.
claim never uses members.disable except [people.set_disabled]
claim never uses members.set_role except [people.set_role, people.Invitation.save]

fn main() {
  system.private_file_modes()  // so that this machine's other users can't read what it saves
  host = settings.host("HOST") else "127.0.0.1"
  port = settings.port("PORT") else 8080
  routes.config().validate(host)  // so that a bad setting stops it before it upgrades the data
  var page = built_page.load()
  with saved_state.Store = database.open(state.store_options) {
    // After a deploy, a returning visitor then downloads only what has changed in the scripts.
    earlier_pages.remember(edit page, database.upload_folder().path)
    people.add_first_admin()

    // Up to four cores serve requests. They share what's provided above, and each has its own
    // copy of anything that's created inside this call (stet doc SERVICE.cores).
    cores.each(config.core_count(port), _ => {
      http.serve(
        host,
        port,
        routes.config(),
        routes.identify,
        backend.error_response,
        store: database.upkeep(),
        router => {
          routes.add(edit router)

          router.public_page("GET /*", page)
          router.health("/healthz", () => true)
        },
        order: compression.Gzipped(),
      )
    })
  }
}
