// The mail about itineraries. A visitor is told what a manager has done, since someone on the road
// may not open the page for days, and mustn't go on believing that they're approved. The managers
// are told when a visit that has begun is corrected or canceled. Both are told when the visitor is
// overdue.
import error
import json { Json }
import smtp
import time { Date }
import server/backend { Tx }
import server/jobs
import server/mail
import server/members { Member }
import ./access { Found }
import ./account
import ./mail_settings { Mailer }
import ./roles { Role }
import ./state { database }

// ## To the visitor

pub table News | subject: Str {
  approved     | "Your itinerary was approved"
  sent_back    | "Your itinerary was sent back"
  withdrawn    | "Your itinerary lost its approval, since the stops or the policy changed"
}

data Notice { visitor_id: Text, itinerary_id: Text, arrival: Date, news: News }

Notice is Json { is_saved = true }

data Notices {}

Notices is jobs.Queue {
  name = "notices"
  Value = Notice
}

// The mail is only sent if this change is saved. A job's owner is its itinerary.
pub fn tell(edit tx: Tx, found: Found, news: News) {
  arrival = found.itinerary.plan.arrival()
  notice = Notice { visitor_id: found.visitor_id, itinerary_id: found.id, arrival, news }
  drop_unsent(edit tx, found.id)
  Notices {}.add(edit tx, found.id, notice)
}

// A mail can wait days for the relay, so call this at any change that would make it untrue.
pub inline fn drop_unsent(edit tx: Tx, itinerary_id: Str) {
  Notices {}.remove_for(edit tx, itinerary_id)
}

// Runs until the server stops. `account_mail.send_links` logs what's wrong with the settings.
pub fn send_notices() {
  (mailer, site_url) = (mail_settings.mailer(), mail_settings.site_url()) catch _ { return }
  Notices {}.run_calls(database, :one_peer, job => send_notice(mailer, site_url, job))
}

fn send_notice(mailer: Mailer, site_url: Href, job: jobs.Job<Notice>) {
  notice = job.value
  visitor = database.members().get(notice.visitor_id) else return
  news = "{notice.news.subject}. It's the one that arrives on {notice.arrival}."
  text = with_link(news, site_url, notice.itinerary_id)
  send(mailer, visitor, notice.news.subject, text, job.idempotency_key)
}

// ## To the managers

pub table Deed | subject: Str                                 | words: Str {
  corrected    | "A visitor corrected nights that had passed" | "corrected nights that had passed"
  canceled     | "A visitor canceled a visit that had begun"  | "canceled a visit that had begun"
}

data Alert { manager_id: Text, visitor_id: Text, itinerary_id: Text, deed: Deed }

Alert is Json { is_saved = true }

// What these say stays true, so they have a queue that no later change drops from.
data Alerts {}

Alerts is jobs.Queue {
  name = "alerts"
  Value = Alert
}

// The mail is only sent if this change is saved. A job's owner is its manager.
pub fn tell_managers(edit tx: Tx, visitor_id: Str, itinerary_id: Str, deed: Deed) {
  for manager in tx.members.list().items.filter(it => is_on_duty(it) and it.id != visitor_id) {
    Alerts {}.add(edit tx, manager.id, Alert {
      manager_id: manager.id,
      visitor_id,
      itinerary_id,
      deed,
    })
  }
}

fn is_on_duty(member: Member) -> Bool { member.role >= Role.manager.rank() and not member.disabled }

// Runs until the server stops, and outwaits any outage of the relay.
pub fn send_alerts() {
  (mailer, site_url) = (mail_settings.mailer(), mail_settings.site_url()) catch _ { return }
  Alerts {}.run_calls(
    database,
    :one_peer,
    job => send_alert(mailer, site_url, job),
    options: jobs.Options { give_up: :not_ever },
  )
}

fn send_alert(mailer: Mailer, site_url: Href, job: jobs.Job<Alert>) {
  alert = job.value
  manager = database.members().get(alert.manager_id) else return

  // Someone who has been demoted or disabled since may no longer learn of this itinerary.
  if not is_on_duty(manager) { return }
  news = "{account.name_of(database.state(), alert.visitor_id)} {alert.deed.words}."
  text = with_link(news, site_url, alert.itinerary_id)
  send(mailer, manager, alert.deed.subject, text, job.idempotency_key)
}

// ## To both

data Alarm { reader_id: Text, visitor_id: Text, itinerary_id: Text }

Alarm is Json { is_saved = true }

data Alarms {}

Alarms is jobs.Queue {
  name = "alarms"
  Value = Alarm
}

// The mail is only sent if this change is saved. A job's owner is its itinerary.
pub fn tell_overdue(edit tx: Tx, visitor_id: Str, itinerary_id: Str) {
  for reader in tx.members.list().items.filter(it => is_on_duty(it) or it.id == visitor_id) {
    Alarms {}.add(edit tx, itinerary_id, Alarm { reader_id: reader.id, visitor_id, itinerary_id })
  }
}

pub inline fn drop_overdue(edit tx: Tx, itinerary_id: Str) {
  Alarms {}.remove_for(edit tx, itinerary_id)
}

// Runs until the server stops, and outwaits any outage of the relay.
pub fn send_alarms() {
  (mailer, site_url) = (mail_settings.mailer(), mail_settings.site_url()) catch _ { return }
  Alarms {}.run_calls(
    database,
    :one_peer,
    job => send_alarm(mailer, site_url, job),
    options: jobs.Options { give_up: :not_ever },
  )
}

fn send_alarm(mailer: Mailer, site_url: Href, job: jobs.Job<Alarm>) {
  alarm = job.value
  reader = database.members().get(alarm.reader_id) else return
  if reader.id == alarm.visitor_id {
    news = "You're overdue: a night on your way up has no check-in. Please check in, or tell the observatory where you are."
    text = with_link(news, site_url, alarm.itinerary_id)
    send(mailer, reader, "You're overdue to check in", text, job.idempotency_key)
  } else if is_on_duty(reader) {
    name = account.name_of(database.state(), alarm.visitor_id)
    news = "{name} is overdue: a night on their way up has no check-in."
    text = with_link(news, site_url, alarm.itinerary_id)
    send(mailer, reader, "A visitor is overdue", text, job.idempotency_key)
  }
}

// ## Sending

// Mail can still be delayed after the relay has it, so each sends its reader to the page for the
// last word.
fn with_link(news: Str, site_url: Href, itinerary_id: Str) -> Text {
  link: Href = "{site_url}/itineraries/{itinerary_id}"
  "{news}\n\nSee where it stands now:\n{link}\n"
}

fn send(mailer: Mailer, to: Member, subject: Str, text: Str, idempotency_key: Str) {
  address =
    smtp.Address.parse_international(to.name) else fail jobs.give_up(error.other("bad address"))
  message = smtp.Mail {
    sender: smtp.Mailbox { name: "", address: mailer.sender },
    to: [smtp.Mailbox { name: "", address }],
    subject,
    text,
  }

  with mail.Transport = mailer.relay { jobs.require_sent(mail.try_send(idempotency_key, message)) }
}
