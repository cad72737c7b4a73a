// Sending a mail. What each one says is in account_mail.stet, notices.stet or reminders.stet.
import calls
import error
import smtp
import server/jobs
import server/mail
import server/members { Member }
import ./mail_settings { Mailer }

// Keeps someone from waiting for a mail that can't come.
pub fn check_can_send() {
  _ = mail_settings.mailer() catch _ { fail calls.forbidden("This site can't send email yet.") }
}

// Returns none if a setting is wrong. `account_mail.send_links` logs which, for all the jobs.
pub fn mailer_for_job() -> Mailer? {
  mail_settings.mailer() catch _ { return none }
}

// For a job's handler, which is called again later if this fails. Give a `key` only if every try
// sends the same text.
pub fn send(mailer: Mailer, address: smtp.Address, subject: Str, text: Str, key: Str = "") {
  message = smtp.Mail {
    sender: smtp.Mailbox { name: "", address: mailer.sender },
    to: [smtp.Mailbox { name: "", address }],
    subject,
    text,
  }

  with mail.Transport = mailer.relay { jobs.require_sent(mail.try_send(key, message)) }
}

pub fn send_to_member(mailer: Mailer, member: Member, subject: Str, text: Str, key: Str = "") {
  address =
    smtp.Address.parse_international(member.name) else fail jobs.give_up(error.other("bad address"))
  send(mailer, address, subject, text, key: key)
}
