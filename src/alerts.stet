// An email for a reader who has asked for one, when a change ends the wait of any of her books.
import error
import json { Json }
import smtp
import server/backend { Tx, User }
import server/jobs
import server/mail
import ./access
import ./mail_settings { Mailer }
import ./state { Alert, database, State }

export query is_on(user: User, db: State) -> Bool { db.alerts.has(user.id) }

export mutation set_on(_: User, edit db: State, edit tx: Tx, is_on: Bool) {
  if is_on { db.alerts.put(tx.user_id, Alert {}) } else { db.alerts.remove(tx.user_id) }
}

// The numbers of a reader's books that one change has let go on.
data News { reader_id: Text, books: List<Int> }
News is Json { is_saved = true }

data BookMails {}

BookMails is jobs.Queue {
  name = "book_alerts"
  Value = News
}

// Nothing is added to this any more. Each job holds a reader's id, from when she had one book.
data AlertMails {}

AlertMails is jobs.Queue { name = "alerts" }

// Queues one mail to each of them for whom this change has ended any wait.
pub fn queue_mails(before: State, after: State, edit tx: Tx) {
  (were, are) = (before.all_scenes(), after.all_scenes())
  for reader_id in after.alerts.all().keys() {
    books = access.waits_ended(after, reader_id, were, are)
    if not books.is_empty() {
      BookMails {}.add(edit tx, "readers", News { reader_id, books })
    }
  }
}

// Sends the mails until the server stops. account_mail.stet logs what's wrong with the settings.
pub fn send_mails() {
  (mailer, site_url) = (mail_settings.mailer(), mail_settings.site_url()) catch _ { return }
  BookMails {}.run_calls(database, :one_peer, job => {
    send_mail(mailer, site_url, job.idempotency_key, job.value)
  })
}

// Sends any that were still queued when this release took over.
pub fn send_earlier_mails() {
  (mailer, site_url) = (mail_settings.mailer(), mail_settings.site_url()) catch _ { return }
  AlertMails {}.run_calls(database, :one_peer, job => {
    send_mail(mailer, site_url, job.idempotency_key, News { reader_id: job.value, books: [1] })
  })
}

// Since the job was queued, she may have changed her mind, or her account may have been disabled.
fn send_mail(mailer: Mailer, site_url: Href, key: Str, news: News) {
  (db, reader_id) = (database.state(), news.reader_id)
  member = database.members().get(reader_id) else return
  if member.disabled or not db.alerts.has(reader_id) { return }

  address = smtp.Address.parse_international(member.name)
    else fail jobs.give_up(error.other("a reader's address can't be read"))
  links = news.books.map(number => "Book {number}: {reading_link(site_url, number)}").join("\n")
  message = smtp.Mail {
    sender: smtp.Mailbox { name: "", address: mailer.sender },
    to: [smtp.Mailbox { name: "", address }],
    subject: "Your story goes on",
    text: "A scene that fits your story in {db.title} has been published.\n\n{links}\n\n{closing}",
  }

  with mail.Transport = mailer.relay { jobs.require_sent(mail.try_send(key, message)) }
}

fn reading_link(site_url: Href, book_number: Int) -> Href { "{site_url}/read/{book_number}" }

const closing = "You asked for these emails. You can turn them off in your account settings.\n"
