// Starts the server, which embeds the built page. Its settings are HOST, PORT, HOSTS, DATA,
// STET_BEHIND_PROXY, ADMIN_EMAIL, ADMIN_PASSWORD and those in mail_settings.stet.

import cores
import settings
import system
import server/backend
import server/built_page
import server/compression
import server/config
import server/earlier_pages
import server/http
import server/members
import server/private_rows
import server/saved_state
import ./access
import ./bids
import ./closing
import ./people
import ./reminder_mail
import ./reminders
import ./routes
import ./secrecy
import ./state { database }

// Only these can look inside a team's bids. The first gives a user their own team's, the second
// says whether a team's own member is to be reminded, the third closes the auction as it opens
// them, and the rules and invariants keep nothing that they read.
claim never uses private_rows.read_as except [
  access.own_sheet,
  access.team_to_remind,
  closing.close,
  state.State.rules,
  state.State.invariants,
]

// Nothing else can even tell whether a team has bid, which covers any export that's added later.
// secrecy.stet proves that the three exports listed here give nothing away.
claim never uses state.State.sheet_of except [
  access.own_sheet,
  access.team_to_remind,
  closing.close,
]

claim never uses access.own_sheet except [bids.mine, bids.save]
claim never uses state.State.seal except [bids.save]
claim never uses closing.close except [closing.close_now, closing.close_when_due]

// Only the mail's queue asks who is to be reminded. It returns nothing, so no reply can tell.
claim never uses access.team_to_remind except [reminder_mail.send_queued]

// The rules limit a reminder to one an hour by its saved time, so nothing else may queue its mail.
claim never uses reminder_mail.enqueue except [reminders.Reminder.save]

// An export in another file could otherwise call one of the three on a copy of the data that it
// has altered or won't save, as a preview of the result would.
claim never uses bids.mine except [bids.add_routes]
claim never uses bids.save except [bids.add_routes]
claim never uses closing.close_now except [closing.add_routes]

// The rules let a seat go during bidding if its account has gone, and trust that whoever is still
// invited has never signed in. So only an invitation is removed, and no password is cleared.
claim never uses members.remove_account except [members.withdraw_invitation]
claim never uses members.set_password

// The rules can't see whom a change disables or enables, so the one export that may do either has
// claims of its own.
claim never uses members.disable except [people.set_disabled]
claim never uses members.enable except [people.set_disabled]

fn main() {
  system.private_file_modes()  // so that this machine's other users can't read what it saves
  host = settings.host("HOST") else "127.0.0.1"
  port = settings.port("PORT") else 8080
  routes.config().validate(host)  // so that a bad setting stops it before it upgrades the data
  var page = built_page.load()
  with saved_state.Store = database.open(state.store_options) {
    // After a deploy, a returning visitor then downloads only what has changed in the scripts.
    earlier_pages.remember(edit page, database.upload_folder().path)
    people.add_first_engineer()

    // Up to four cores serve requests. They share what's provided above, and each has its own
    // copy of anything that's created inside this call (stet doc SERVICE.cores).
    cores.each(config.core_count(port), _ => {
      http.serve(
        host,
        port,
        routes.config(),
        routes.identify,
        backend.error_response,
        store: database.upkeep(),
        router => {
          routes.add(edit router)

          router.public_page("GET /*", page)
          router.health("/healthz", () => true)
        },
        order: compression.Gzipped(),
      )
    })
  }
}
