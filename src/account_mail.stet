// The mail that shows that an address is someone's: a code to join, and a link to choose a
// password.
import logging
import server/email_codes
import server/mail
import server/members
import server/password_reset
import ./mail_settings
import ./mailing

// Sends the codes to join until the server stops.
pub fn send_codes<D: email_codes.Database>(database: D) {
  mailer = mailing.mailer_for_job() else return
  email_codes.send_codes(database, (address, code) => {
    text = "{code}\n\nEnter that code within an hour. {closing}"
    mailing.send(mailer, address, "Your code to join", text)
  })
}

// Sends the links to choose a password until the server stops.
pub fn send_links<D: members.Database>(database: D) {
  mailer = mail_settings.mailer() catch e {
    logging.warn("nobody can join, be invited or reset a password, since mail can't be sent: {e}")
    return
  }

  with mail.Transport = mailer.relay {
    password_reset.mail_codes(
      mailer.sender.as_str(),
      database,
      code => link_text(mailer.site_url, code, "an hour"),
      subject: "Reset your password",
      invitation_text: code => link_text(mailer.site_url, code, "a week of being invited") + about,
      invitation_subject: "Your nail salon has invited you to Left Hand, Right Hand",
    )
  }
}

// A browser doesn't send what follows the # to any server, so the code stays out of access logs.
fn link_text(site_url: Href, code: Str, limit: Str) -> Text {
  link: Href = "{site_url}/reset#{code}"
  "{link}\n\nTo choose a password, open that link within {limit}. {closing}"
}

const closing = "If you didn't expect this email, ignore it.\n"

const about = "\nIf you get more than one invitation, use the newest.\n\nLeft Hand, Right Hand is where your salon compares top coats, and where its clients say when each hand chips.\n"
