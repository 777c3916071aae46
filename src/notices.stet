// Emails people when something needs them, or has changed their move. No email has a request's
// notes.
import error
import json { Json }
import smtp
import server/backend { Tx }
import server/jobs
import server/mail
import ./mail_settings { Mailer }
import ./state { database }

data Notice { person_id: Text, news: Text }

Notice is Json { is_saved = true }

data Notices {}

Notices is jobs.Queue {
  name = "notices"
  Value = Notice
}

// The email is only sent if the change that it's part of is saved.
pub fn tell(edit tx: Tx, person_id: Str, news: Str) {
  Notices {}.add(edit tx, person_id, Notice { person_id, news })
}

// Sends the notices until the server stops. account_mail logs what's wrong with the settings.
pub fn send_all() {
  (mailer, site_url) = (mail_settings.mailer(), mail_settings.site_url()) catch _ { return }
  Notices {}.run_calls(database, :one_peer, job => send(mailer, site_url, job))
}

fn send(mailer: Mailer, site_url: Href, job: jobs.Job<Notice>) {
  written = address_of(job.value.person_id) else return
  address =
    smtp.Address.parse_international(written) else fail jobs.give_up(error.other("bad address"))
  message = smtp.Mail {
    sender: smtp.Mailbox { name: "Office Move", address: mailer.sender },
    to: [smtp.Mailbox { name: "", address }],
    subject: "News about the office move",
    text: "{job.value.news}\n\n{site_url}\n",
  }

  with mail.Transport = mailer.relay {
    jobs.require_sent(mail.try_send(job.idempotency_key, message))
  }
}

// An address that has only been invited may be mistyped, so it gets no news.
fn address_of(person_id: Str) -> Text? {
  member = try database.members().get(try database.state().people.get(person_id)?.account_id)
  if member.invited or member.disabled { none } else { member.name }
}
