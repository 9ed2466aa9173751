// Starts the server, which embeds the built page. Its settings are HOST, PORT, HOSTS, DATA,
// STET_BEHIND_PROXY, ADMIN_EMAIL, ADMIN_PASSWORD and those in mail_settings.stet.

import cores
import settings
import system
import server/backend
import server/built_page
import server/compression
import server/config
import server/earlier_pages
import server/http
import server/members
import server/private_rows
import server/saved_state
import ./access
import ./account
import ./activity
import ./calendar
import ./challenge_cards
import ./challenges
import ./holdings
import ./ledger
import ./people
import ./productions
import ./routes
import ./state { database }

// Nothing but access.stet can read a saved title or name, so no query can show one to a rival.
claim never uses private_rows.read_as except [state.State.read_production]
claim never uses private_rows.Private.read_for_index
claim never uses state.State.read_production except [access.production]
claim never uses state.State.read_name except [access.name]

// No change or mail asks for one, and so could copy it. These are all queries, apart from the last
// three. The first of those always fails, and the others claim to save nothing but the production.
claim never uses access.name except [
  account.me,
  holdings.one,
  holdings.mine,
  ledger.rows,
  people.list,
]

claim never uses access.production except [
  activity.list,
  calendar.weeks,
  challenge_cards.open,
  challenge_cards.ended,
  holdings.one,
  holdings.mine,
  ledger.rows,
  productions.mine,
  challenges.refuse_behind_own,
  productions.add,
  productions.rename,
]

// Nothing else changes a role, or disables or enables an account, so these two cover every case.
claim never uses members.set_role except [people.give_role]
claim never uses members.disable except [people.set_disabled]
claim never uses members.enable except [people.set_disabled]

fn main() {
  system.private_file_modes()  // so that this machine's other users can't read what it saves
  host = settings.host("HOST") else "127.0.0.1"
  port = settings.port("PORT") else 8080
  routes.config().validate(host)  // so that a bad setting stops it before it upgrades the data
  var page = built_page.load()
  with saved_state.Store = database.open(state.store_options) {
    // After a deploy, a returning visitor then downloads only what has changed in the scripts.
    earlier_pages.remember(edit page, database.upload_folder().path)
    people.add_first_manager()

    // Up to four cores serve requests. They share what's provided above, and each has its own
    // copy of anything that's created inside this call (stet doc SERVICE.cores).
    cores.each(config.core_count(port), _ => {
      http.serve(
        host,
        port,
        routes.config(),
        routes.identify,
        backend.error_response,
        store: database.upkeep(),
        router => {
          routes.add(edit router)

          router.public_page("GET /*", page)
          router.health("/healthz", () => true)
        },
        order: compression.Gzipped(),
      )
    })
  }
}
