// An email for a reader who has asked for one, when a change ends the wait of any of her books.
import error
import json { Json }
import smtp
import tasks
import server/backend { Tx, User }
import server/jobs
import server/mail
import ./access
import ./conditions { Conditions }
import ./mail_settings { Mailer }
import ./scene { Scene, SceneId }
import ./state { Alert, database, State }

export query is_on(user: User, db: State) -> Bool { db.alerts.has(user.id) }

export mutation set_on(_: User, edit db: State, edit tx: Tx, is_on: Bool) {
  if is_on { db.alerts.put(tx.user_id, Alert {}) } else { db.alerts.remove(tx.user_id) }
}

// The numbers of a reader's books that one change has let go on.
data News { reader_id: Text, books: List<Int> }
News is Json { is_saved = true }

data BookMails {}

BookMails is jobs.Queue {
  name = "book_alerts"
  Value = News
}

// Nothing is added to this any more. Each job holds a reader's id, from when she had one book.
data AlertMails {}

AlertMails is jobs.Queue { name = "alerts" }

// As much of a published scene as decides which books can get it.
data Offer { id: SceneId, place: Int, conditions: Conditions }

fn offers_in(db: State) -> List<Offer> {
  db.all_scenes().filter_map(((id, saved)) => {
    if saved.is_withdrawn { return none }
    Offer { id, place: try saved.place, conditions: saved.conditions }
  })
}

fn as_scenes(offers: [Offer]) -> List<(SceneId, Scene)> {
  offers.map(
    it => (copy it.id, Scene { author_id: "", conditions: it.conditions, place: it.place })
  )
}

// The offers that there `were` before a change, and those that it `added`.
data Opening { were: List<Offer>, added: List<Offer> }
Opening is Json { is_saved = true }

data Openings {}

Openings is jobs.Queue {
  name = "openings"
  Value = Opening
}

// Looking through the books may take longer than a change is allowed, so this leaves it to a job.
pub fn note_change(before: State, after: State, edit tx: Tx) {
  if after.alerts.size() == 0 { return }
  were = Set.of(offers_in(before))
  added = offers_in(after).filter(offer => not were.has(offer))
  if not added.is_empty() {
    Openings {}.add(edit tx, "authors", Opening { were: were.keys(), added })
  }
}

// Until the server stops, this queues a mail to each reader for whom a change has ended any wait.
pub fn queue_mails() {
  Openings {}.run(
    database,
    :one_peer,
    job => news_of(job.value),
    (_, tx, _, all_news) => for news in all_news { BookMails {}.add(edit tx, "readers", news) },
    jobs.Options { try_timeout: forever, limits: tasks.Limits { cpu: :total(forever) } },
  )
}

fn news_of(opening: Opening) -> List<News> {
  (db, were, added) = (database.state(), as_scenes(opening.were), as_scenes(opening.added))
  db.alerts.all().keys().filter_map(reader_id => {
    if not tasks.yield_now() { fail error.other("the server is stopping") }
    books = access.waits_ended(db, reader_id, were, added)
    if books.is_empty() { none } else { News { reader_id, books } }
  })
}

// Sends the mails until the server stops. account_mail.stet logs what's wrong with the settings.
pub fn send_mails() {
  (mailer, site_url) = (mail_settings.mailer(), mail_settings.site_url()) catch _ { return }
  BookMails {}.run_calls(database, :one_peer, job => {
    send_mail(mailer, site_url, job.idempotency_key, job.value)
  })
}

// Sends any that were still queued when this release took over.
pub fn send_earlier_mails() {
  (mailer, site_url) = (mail_settings.mailer(), mail_settings.site_url()) catch _ { return }
  AlertMails {}.run_calls(database, :one_peer, job => {
    send_mail(mailer, site_url, job.idempotency_key, News { reader_id: job.value, books: [1] })
  })
}

// Since the job was queued, she may have changed her mind, or her account may have been disabled.
fn send_mail(mailer: Mailer, site_url: Href, key: Str, news: News) {
  (db, reader_id) = (database.state(), news.reader_id)
  member = database.members().get(reader_id) else return
  if member.disabled or not db.alerts.has(reader_id) { return }

  address = smtp.Address.parse_international(member.name)
    else fail jobs.give_up(error.other("a reader's address can't be read"))
  links = news.books.map(number => "Book {number}: {reading_link(site_url, number)}").join("\n")
  message = smtp.Mail {
    sender: smtp.Mailbox { name: "", address: mailer.sender },
    to: [smtp.Mailbox { name: "", address }],
    subject: "Your story goes on",
    text: "A scene that fits your story in {db.title} has been published.\n\n{links}\n\n{closing}",
  }

  with mail.Transport = mailer.relay { jobs.require_sent(mail.try_send(key, message)) }
}

fn reading_link(site_url: Href, book_number: Int) -> Href { "{site_url}/read/{book_number}" }

const closing = "You asked for these emails. You can turn them off in your account settings.\n"
