// Emails people when something needs them, or has changed their move. No email has a request's
// notes.
import error
import json { Json }
import logging
import smtp
import server/backend { Tx }
import server/jobs
import server/mail
import ./mail_settings { Mailer }
import ./state { database, State }

data Notice { person_id: Text, news: Text }

Notice is Json { is_saved = true }

data Notices {}

Notices is jobs.Queue {
  name = "notices"
  Value = Notice
}

// The email is only sent if the change that it's part of is saved. The queue retries its jobs in
// any order, so it gets just one at a time for each person, and the rest wait in the outbox.
pub fn tell(edit db: State, edit tx: Tx, person_id: Str, news: Str) {
  db.outbox.insert((person_id, tx.new_id()), news)
  if Notices {}.count_for(tx, person_id) == 0 { queue_oldest(edit db, edit tx, person_id) }
}

fn queue_oldest(edit db: State, edit tx: Tx, person_id: Str) {
  for (key, news) in db.outbox.all().under(person_id).limit(1).to_list() {
    db.outbox.remove(key)
    Notices {}.add(edit tx, person_id, Notice { person_id, news })
  }
}

// Sends the notices until the server stops. account_mail logs what's wrong with the settings.
pub fn send_all() {
  (mailer, site_url) = (mail_settings.mailer(), mail_settings.site_url()) catch _ { return }
  Notices {}.run(
    database,
    :one_peer,
    job => send(mailer, site_url, job),
    (db, tx, sent, _) => queue_oldest(edit db, edit tx, sent.person_id),
  )
}

fn send(mailer: Mailer, site_url: Href, job: jobs.Job<Notice>) {
  written = address_of(job.value.person_id) else return
  address =
    smtp.Address.parse_international(written) else return skip(job, error.other("bad address"))
  message = smtp.Mail {
    sender: smtp.Mailbox { name: "Office Move", address: mailer.sender },
    to: [smtp.Mailbox { name: "", address }],
    subject: "News about the office move",
    text: "{job.value.news}\n\n{site_url}\n",
  }

  with mail.Transport = mailer.relay {
    verdict = mail.try_send(job.idempotency_key, message)
    jobs.require_sent(verdict) catch failure {
      if verdict is not :give_up(_, _) and not job.is_last_try { fail failure }
      skip(job, failure)
    }
  }
}

// If the queue itself gave a job up, the news behind it would be left waiting.
fn skip(job: jobs.Job<Notice>, why: error.Error) {
  logging.warn("gave up on an email to person {job.value.person_id}: {why}")
}

// An address that has only been invited may be mistyped, so it gets no news.
fn address_of(person_id: Str) -> Text? {
  member = try database.members().get(try database.state().people.get(person_id)?.account_id)
  if member.invited or member.disabled { none } else { member.name }
}
