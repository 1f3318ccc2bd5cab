// Starts the server, which embeds the built page. Its settings are HOST, PORT, HOSTS, DATA,
// STET_BEHIND_PROXY, ADMIN_EMAIL, ADMIN_PASSWORD and those in mail_settings.stet.

import cores
import random
import settings
import system
import server/backend
import server/built_page
import server/compression
import server/config
import server/earlier_pages
import server/http
import server/private_rows
import server/rules
import server/saved_state
import ./access
import ./evenings
import ./people
import ./puzzles
import ./repairs
import ./routes
import ./secrecy
import ./sitting_out
import ./state { database }
import ./tangles { Tangles }

// Nothing else can look at a saved wiring.
claim never uses private_rows.read_as except [
  access.Viewer.finished_wiring,
  evenings.record_look,
  sitting_out.move_target,
  state.State.rules,
]

// An index would be another way in, and any code can search one.
claim never uses private_rows.Private.read_for_index

// Only the rules can compare a saved wiring, and only the deal can make a row to compare it with.
claim never uses Tangles.keeps_all except [state.State.rules]
claim never uses private_rows.Private.new except [puzzles.Deal.save]

// So a wiring can only affect these four exports, and secrecy.stet proves what each gives away.
claim never uses access.Viewer.finished_wiring except [puzzles.latest, puzzles.numbered]
claim never uses evenings.record_look except [evenings.reveal_tonight]
claim never uses sitting_out.move_target except [sitting_out.sit_out]

// Nor can another file's export call one of them, and then refuse with what it has learned. In
// their own files, secrecy.tests allows no new export, and the others claim not to reach a wiring.
claim never uses puzzles.latest except [puzzles.add_routes]
claim never uses puzzles.numbered except [puzzles.add_routes]
claim never uses evenings.reveal_tonight except [evenings.add_routes]
claim never uses sitting_out.sit_out except [sitting_out.add_routes]

// A rule that refused a change by its wiring or its lights would give them away. So each rule that
// can see those is proved, which means that it never refuses anything.
claim never uses saved_state.Tx.guard_rule except [saved_state.Tx.keeps_rule, state.name_rule]
claim never uses saved_state.Checks.guard_rule except [saved_state.Checks.keeps_rule]
claim never uses saved_state.Tx.skip_proof

// This generator's guide says that its output can be used to predict what comes next.
claim never uses random.new

fn main() {
  system.private_file_modes()  // so that this machine's other users can't read what it saves
  host = settings.host("HOST") else "127.0.0.1"
  port = settings.port("PORT") else 8080
  routes.config().validate(host)  // so that a bad setting stops it before it upgrades the data
  var page = built_page.load()
  with saved_state.Store = database.open(state.store_options) {
    // After a deploy, a returning visitor then downloads only what has changed in the scripts.
    earlier_pages.remember(edit page, database.upload_folder().path)
    people.add_first_admin()

    // An earlier release didn't count a message as an answer, so its author would be missing.
    database.change(rules.no_caller(), (db, _) => repairs.answer_knocks_by_saved_messages(edit db))

    // Up to four cores serve requests. They share what's provided above, and each has its own
    // copy of anything that's created inside this call (stet doc SERVICE.cores).
    cores.each(config.core_count(port), _ => {
      http.serve(
        host,
        port,
        routes.config(),
        routes.identify,
        backend.error_response,
        store: database.upkeep(),
        router => {
          routes.add(edit router)

          router.public_page("GET /*", page)
          router.health("/healthz", () => true)
        },
        order: compression.Gzipped(),
      )
    })
  }
}
