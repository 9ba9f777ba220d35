// The mail that tells a visitor what a manager has done. Someone on the road may not open the page
// for days, and mustn't go on believing that they're approved.
import error
import json { Json }
import smtp
import time { Date }
import server/backend { Tx }
import server/jobs
import server/mail
import ./access { Found }
import ./mail_settings { Mailer }
import ./state { database }

pub table News | subject: Str {
  approved     | "Your itinerary was approved"
  sent_back    | "Your itinerary was sent back"
  withdrawn    | "Your itinerary lost its approval, since the stops or the policy changed"
}

data Notice { visitor_id: Text, itinerary_id: Text, arrival: Date, news: News }

Notice is Json { is_saved = true }

data Notices {}

Notices is jobs.Queue {
  name = "notices"
  Value = Notice
}

// The mail is only sent if this change is saved. A job's owner is its itinerary.
pub fn tell(edit tx: Tx, found: Found, news: News) {
  arrival = found.itinerary.plan.arrival()
  notice = Notice { visitor_id: found.visitor_id, itinerary_id: found.id, arrival, news }
  drop_unsent(edit tx, found.id)
  Notices {}.add(edit tx, found.id, notice)
}

// A mail can wait days for the relay, so call this at any change that would make it untrue.
pub inline fn drop_unsent(edit tx: Tx, itinerary_id: Str) {
  Notices {}.remove_for(edit tx, itinerary_id)
}

// Runs until the server stops. `account_mail.send_links` logs what's wrong with the settings.
pub fn send_all() {
  (mailer, site_url) = (mail_settings.mailer(), mail_settings.site_url()) catch _ { return }
  Notices {}.run_calls(database, :one_peer, job => send(mailer, site_url, job))
}

// Mail can still be delayed after the relay has it, so each sends its reader to the page for the
// last word.
fn send(mailer: Mailer, site_url: Href, job: jobs.Job<Notice>) {
  notice = job.value
  visitor = database.members().get(notice.visitor_id) else return
  address = smtp.Address.parse_international(visitor.name)
    else fail jobs.give_up(error.other("bad address"))
  link: Href = "{site_url}/itineraries/{notice.itinerary_id}"
  message = smtp.Mail {
    sender: smtp.Mailbox { name: "", address: mailer.sender },
    to: [smtp.Mailbox { name: "", address }],
    subject: notice.news.subject,
    text: "{notice.news.subject}. It's the one that arrives on {notice.arrival}.\n\nSee where it stands now:\n{link}\n",
  }

  with mail.Transport = mailer.relay {
    jobs.require_sent(mail.try_send(job.idempotency_key, message))
  }
}
