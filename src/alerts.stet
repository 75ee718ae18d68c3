// An email for a reader who has asked for one, when a scene that she's waiting for is published.
import error
import smtp
import server/backend { Tx, User }
import server/jobs
import server/mail
import ./access
import ./mail_settings { Mailer }
import ./state { Alert, database, State }

export query is_on(user: User, db: State) -> Bool { db.alerts.has(user.id) }

export mutation set_on(_: User, edit db: State, edit tx: Tx, is_on: Bool) {
  if is_on { db.alerts.put(tx.user_id, Alert {}) } else { db.alerts.remove(tx.user_id) }
}

// Each job holds a reader's id.
data AlertMails {}

AlertMails is jobs.Queue { name = "alerts" }

// Queues a mail to each of them whose wait this change has ended.
pub fn queue_mails(before: State, after: State, edit tx: Tx) {
  (were, are) = (before.all_scenes(), after.all_scenes())
  for reader_id in after.alerts.all().keys() {
    if access.is_wait_over(after, reader_id, were, are) {
      AlertMails {}.add(edit tx, "readers", reader_id)
    }
  }
}

// Sends the mails until the server stops. account_mail.stet logs what's wrong with the settings.
pub fn send_mails() {
  (mailer, site_url) = (mail_settings.mailer(), mail_settings.site_url()) catch _ { return }
  AlertMails {}.run_calls(database, :one_peer, job => send_mail(mailer, site_url, job))
}

// Since the job was queued, she may have changed her mind, or her account may have been disabled.
fn send_mail(mailer: Mailer, site_url: Href, job: jobs.Job<Text>) {
  (db, reader_id) = (database.state(), job.value)
  member = database.members().get(reader_id) else return
  if member.disabled or not db.alerts.has(reader_id) { return }

  address = smtp.Address.parse_international(member.name)
    else fail jobs.give_up(error.other("a reader's address can't be read"))
  message = smtp.Mail {
    sender: smtp.Mailbox { name: "", address: mailer.sender },
    to: [smtp.Mailbox { name: "", address }],
    subject: "Your story goes on",
    text: "A scene that fits your story in {db.title} has been published.\n\n{site_url}\n\n{closing}",
  }

  with mail.Transport = mailer.relay {
    jobs.require_sent(mail.try_send(job.idempotency_key, message))
  }
}

const closing = "You asked for these emails. You can turn them off in your account settings.\n"
