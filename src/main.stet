// Starts the server, which embeds the built page. Its settings are HOST, PORT, HOSTS, DATA,
// STET_BEHIND_PROXY, ADMIN_EMAIL, ADMIN_PASSWORD and those in mail_settings.stet.

import cores
import settings
import system
import server/backend
import server/built_page
import server/compression
import server/config
import server/earlier_pages
import server/http
import server/members
import server/private_rows
import server/saved_state
import ./access
import ./answers
import ./drafts
import ./matching
import ./people
import ./publishing
import ./routes
import ./secrecy  // so that its claims are proved
import ./soundness
import ./state { database }

// Only these can look inside a student's lists. The first does so for their author, the second
// for the search, and the third returns just a yes or a no.
claim never uses private_rows.read_as except [
  access.own_wishes,
  matching.problem_for,
  soundness.keeps_apart,
]

// Nor can a list be put in an index, or compared with a guess.
claim never uses private_rows.Private.read_for_index
claim never uses private_rows.Private.new except [answers.save]

// A new export could learn about a list by trying teams, so only these may ask about any.
claim never uses matching.problem_for except [matching.propose]
claim never uses matching.propose except [drafts.draft_for]
claim never uses drafts.draft_for except [drafts.build]

claim never uses soundness.keeps_apart except [
  drafts.NewDraft.save,
  matching.propose,
  publishing.publish,
  state.State.invariants,
  state.State.rules,
]

// Only a search of a class's answers can make a draft that has their change count.
claim never uses state.Draft.new except [matching.propose]

// Only an admin can give someone a role, or take one away.
claim never uses members.set_role except [people.set_role]

fn main() {
  system.private_file_modes()  // so that this machine's other users can't read what it saves
  host = settings.host("HOST") else "127.0.0.1"
  port = settings.port("PORT") else 8080
  routes.config().validate(host)  // so that a bad setting stops it before it upgrades the data
  var page = built_page.load()
  with saved_state.Store = database.open(state.store_options) {
    // After a deploy, a returning visitor then downloads only what has changed in the scripts.
    earlier_pages.remember(edit page, database.upload_folder().path)
    people.add_first_admin()

    // Up to four cores serve requests. They share what's provided above, and each has its own
    // copy of anything that's created inside this call (stet doc SERVICE.cores).
    cores.each(config.core_count(port), _ => {
      http.serve(
        host,
        port,
        routes.config(),
        routes.identify,
        backend.error_response,
        store: database.upkeep(),
        router => {
          routes.add(edit router)

          router.public_page("GET /*", page)
          router.health("/healthz", () => true)
        },
        order: compression.Gzipped(),
      )
    })
  }
}
