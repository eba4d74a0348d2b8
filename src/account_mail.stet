// The mail that shows that an address is someone's: a code to join, and a link to choose a
// password.
import logging
import smtp
import server/email_codes
import server/jobs
import server/mail
import server/members
import server/password_reset
import ./mail_settings { Mailer }

// Sends the codes to join until the server stops. `send_links` logs what's wrong with the settings.
pub fn send_codes<D: email_codes.Database>(database: D) {
  (mailer, _) = mail_settings.read_settings() catch _ { return }
  email_codes.send_codes(database, (address, code) => send_code(mailer, address, code))
}

// If this fails, it's called again later.
fn send_code(mailer: Mailer, address: smtp.Address, code: Str) {
  message = smtp.Mail {
    sender: smtp.Mailbox { name: "", address: mailer.sender },
    to: [smtp.Mailbox { name: "", address }],
    subject: "Your code to join",
    text: "{code}\n\nEnter that code within an hour. {closing}",
  }

  with mail.Transport = mailer.relay { jobs.require_sent(mail.try_send("", message)) }
}

// Sends the links to choose a password until the server stops.
pub fn send_links<D: members.Database>(database: D) {
  (mailer, site_url) = mail_settings.read_settings() catch e {
    logging.warn("nobody can join, be invited or reset a password, since mail can't be sent: {e}")
    return
  }

  with mail.Transport = mailer.relay {
    password_reset.mail_codes(
      mailer.sender.as_str(),
      database,
      code => reset_text(site_url, code),
      subject: "Reset your password",
      invitation_text: code => invitation_text(site_url, code),
      invitation_subject: "You're invited to {app_name}",
    )
  }
}

fn reset_text(site_url: Href, code: Str) -> Text {
  "{link(site_url, code)}\n\nTo choose a password, open that link within an hour. {closing}"
}

// Nobody asks for this mail, so it says what it's for, and doesn't end as the others do.
fn invitation_text(site_url: Href, code: Str) -> Text {
  """
    {link(site_url, code)}

    The release engineer has invited you to {app_name}, an auction in which teams bid on the changes for the year's final release.

    To choose a password, open that link within a week of being invited. If this wasn't meant for you, ignore it.

    """
}

// A browser doesn't send what follows the # to any server, so the code stays out of access logs.
fn link(site_url: Href, code: Str) -> Href { "{site_url}/reset#{code}" }

const app_name = "Last Release Before Freeze"
const closing = "If you didn't expect this email, ignore it.\n"
