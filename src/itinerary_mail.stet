// The mail about itineraries. Each kind has a queue of its own.
//
//   Kind           Goes to          Is dropped if                          Is given up
//   DecisionMail   the visitor      the itinerary has a new version        after 72 hours
//   RecordMail     the managers     that manager goes off duty             never
//   OverdueMail    both             that manager goes off duty, or the     never
//                                   visitor stops being overdue
//
// A mail is only sent if the change that queued it is saved. Waiting mail is saved under its
// queue's `name`, so those names can't change.
import error
import json { Json }
import smtp
import time { Date }
import server/backend { Tx }
import server/jobs { GiveUp, Queue }
import server/mail
import server/members { Member }
import ./access { Found }
import ./account
import ./mail_settings { Mailer }
import ./roles { Role }
import ./state { database }

// A DecisionMail is also given up at once if the relay calls its address or its text bad.
pub fn send_in_background(edit router: backend.Router) {
  router.background(() => send_all(DecisionQueue {}, :after(72h), it => it.letter()))
  router.background(() => send_all(RecordQueue {}, :not_ever, it => it.letter()))
  router.background(() => send_all(OverdueQueue {}, :not_ever, it => it.letter()))
}

// ## A decision
// Someone on the road may not open the page for days, and mustn't go on believing that they're
// approved.

pub table News | subject: Str {
  approved     | "Your itinerary was approved"
  sent_back    | "Your itinerary was sent back"
  withdrawn    | "Your itinerary lost its approval, since the stops or the policy changed"
}

data DecisionMail { visitor_id: Text, itinerary_id: Text, arrival: Date, news: News }

DecisionMail is Json { is_saved = true }

// A job's owner is its itinerary.
data DecisionQueue {}

DecisionQueue is Queue {
  name = "notices"
  Value = DecisionMail
}

pub fn queue_decision(edit tx: Tx, found: Found, news: News) {
  arrival = found.itinerary.plan.arrival()
  decision = DecisionMail { visitor_id: found.visitor_id, itinerary_id: found.id, arrival, news }
  drop_decision(edit tx, found.id)
  DecisionQueue {}.add(edit tx, found.id, decision)
}

// A mail can wait days for the relay, so call this at any change that would make it untrue.
pub inline fn drop_decision(edit tx: Tx, itinerary_id: Str) {
  DecisionQueue {}.remove_for(edit tx, itinerary_id)
}

fn DecisionMail.letter(self) -> Letter? {
  Letter {
    to: try database.members().get(@visitor_id),
    subject: @news.subject,
    text: "{@news.subject}. It's the one that arrives on {@arrival}.",
    itinerary_id: @itinerary_id,
  }
}

// ## A correction or a cancellation that stays on record
// What these say stays true, so no later change to the itinerary drops one.

pub table Deed | subject: Str                                 | words: Str {
  corrected    | "A visitor corrected nights that had passed" | "corrected nights that had passed"
  canceled     | "A visitor canceled a visit that had begun"  | "canceled a visit that had begun"
}

data RecordMail { manager_id: Text, visitor_id: Text, itinerary_id: Text, deed: Deed }

RecordMail is Json { is_saved = true }

// A job's owner is its manager.
data RecordQueue {}

RecordQueue is Queue {
  name = "alerts"
  Value = RecordMail
}

pub fn queue_record(edit tx: Tx, visitor_id: Str, itinerary_id: Str, deed: Deed) {
  for manager in tx.members.list().items.filter(it => is_on_duty(it) and it.id != visitor_id) {
    record = RecordMail { manager_id: manager.id, visitor_id, itinerary_id, deed }
    RecordQueue {}.add(edit tx, manager.id, record)
  }
}

fn RecordMail.letter(self) -> Letter? {
  manager = try database.members().get(@manager_id)
  if not is_on_duty(manager) { return none }
  Letter {
    to: manager,
    subject: @deed.subject,
    text: "{account.name_of(database.state(), @visitor_id)} {@deed.words}.",
    itinerary_id: @itinerary_id,
  }
}

// ## Someone who is overdue

data OverdueMail { reader_id: Text, visitor_id: Text, itinerary_id: Text }

OverdueMail is Json { is_saved = true }

// A job's owner is its itinerary.
data OverdueQueue {}

OverdueQueue is Queue {
  name = "alarms"
  Value = OverdueMail
}

pub fn queue_overdue(edit tx: Tx, visitor_id: Str, itinerary_id: Str) {
  for reader in tx.members.list().items.filter(it => is_on_duty(it) or it.id == visitor_id) {
    overdue = OverdueMail { reader_id: reader.id, visitor_id, itinerary_id }
    OverdueQueue {}.add(edit tx, itinerary_id, overdue)
  }
}

pub inline fn drop_overdue(edit tx: Tx, itinerary_id: Str) {
  OverdueQueue {}.remove_for(edit tx, itinerary_id)
}

fn OverdueMail.letter(self) -> Letter? {
  reader = try database.members().get(@reader_id)
  if reader.id == @visitor_id {
    text = "You're overdue: a night on your way up has no check-in. Please check in, or tell the observatory where you are."
    return Letter {
      to: reader,
      subject: "You're overdue to check in",
      text,
      itinerary_id: @itinerary_id,
    }
  }

  if not is_on_duty(reader) { return none }
  name = account.name_of(database.state(), @visitor_id)
  text = "{name} is overdue: a night on their way up has no check-in."
  Letter { to: reader, subject: "A visitor is overdue", text, itinerary_id: @itinerary_id }
}

// ## Sending

// Someone who has been demoted or disabled may no longer learn of other people's itineraries.
fn is_on_duty(member: Member) -> Bool { member.role >= Role.manager.rank() and not member.disabled }

// A mail's reader and its words, which are looked up afresh at each try.
data Letter { to: Member, subject: Text, text: Text, itinerary_id: Text }

// Runs until the server stops, and drops a mail that has no letter. `account_mail.send_links` logs
// what's wrong with the settings.
fn send_all<Q: Queue>(queue: Q, give_up: GiveUp, letter_for: concurrent fn(Q.Value) -> Letter?) {
  (mailer, site_url) = (mail_settings.mailer(), mail_settings.site_url()) catch _ { return }
  queue.run_calls(database, :one_peer, options: jobs.Options { give_up }, job => {
    letter = letter_for(job.value) else return
    send(mailer, site_url, letter, job.idempotency_key)
  })
}

fn send(mailer: Mailer, site_url: Href, letter: Letter, idempotency_key: Str) {
  address = smtp.Address.parse_international(letter.to.name)
    else fail jobs.give_up(error.other("bad address"))

  // Mail can still be delayed after the relay has it, so each sends its reader to the page for the
  // last word.
  link: Href = "{site_url}/itineraries/{letter.itinerary_id}"
  message = smtp.Mail {
    sender: smtp.Mailbox { name: "", address: mailer.sender },
    to: [smtp.Mailbox { name: "", address }],
    subject: letter.subject,
    text: "{letter.text}\n\nSee where it stands now:\n{link}\n",
  }

  with mail.Transport = mailer.relay { jobs.require_sent(mail.try_send(idempotency_key, message)) }
}
