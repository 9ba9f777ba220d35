// Approving the ticked itineraries together, and telling the manager how that went.
import calls { Seen }
import ../../src/approvals { ListedItinerary, Tally }
import ../../src/itineraries { Version }
import ./ticking { ticks, title }

type Reason = already_approved | refused(Text)

// A ticked itinerary that the press didn't approve.
data LeftOut { key id: Text, title: Text, reason: Reason }

pub type Outcome { approved: Int, left_out: List<LeftOut> }

// `everyone` has every itinerary, and not just those that await approval.
pub helper approver(ticks: ticks, everyone: List<ListedItinerary>) {
  var answered: Outcome? = none

  // This is none until a press has its answer.
  pub live outcome = @answered?.in_light_of(everyone)

  // An approval that's listed when the answer comes stays in the outcome, whatever is edited later.
  // `press` can't do this, since it sees the list as it was before its call.
  task keep_listed_approvals {
    run while @answered is not none

    @answered = @outcome
  }

  pub fn press() {
    ticked = copy ticks.all
    versions = ticked
      .filter(it => ticks.listed.has(it.visit.id))
      .map(it => Version { id: it.visit.id, revision: it.revision })
    @answered = none

    // allow(unchecked-edit): these are the revisions that were read, which no refresh changes.
    tally = await Server.approvals.approve_each(Seen.of(versions))
    ticks.set(ticked, false)
    ticking.treat_as_new(tally.approved)
    @answered = outcome_of(ticked, tally)
  }
}

fn outcome_of(ticked: [ListedItinerary], tally: Tally) -> Outcome {
  approved = Set.of(tally.approved)
  var reasons = Map.of(tally.refused, it => (it.id, Reason.refused(it.reason)))
  for id in tally.already_approved { reasons[id] = :already_approved }

  // The server says nothing of one that had left the list, since that wasn't sent.
  unsent = Reason.refused("This itinerary was no longer waiting for approval.")
  left_out = ticked.filter(it => not approved.has(it.visit.id)).map(it => LeftOut {
    id: it.visit.id,
    title: title(it),
    reason: reasons.get(it.visit.id) else unsent,
  })

  Outcome { approved: approved.size, left_out }
}

// The list knows of those that weren't sent, and of any that's approved after the answer.
fn Outcome.in_light_of(self, everyone: [ListedItinerary]) -> Outcome {
  approved = Set.of(everyone.filter(it => it.visit.status.is_approved()).map(it => it.visit.id))
  var outcome = self
  for edit it in outcome.left_out {
    if approved.has(it.id) { it.reason = :already_approved }
  }

  outcome
}

// The region is always there, so that a screen reader hears what appears in it.
pub view LastPress(outcome: Outcome?) {
  <div class="report" role="status">
    if outcome is some(known) {
      <OutcomeLines approved={known.approved} left_out={known.left_out}/>
    }
  </div>
}

view OutcomeLines(approved: Int, left_out: List<LeftOut>) {
  live refused = left_out.filter(it => it.reason is :refused(_))
  live already_approved = left_out.filter(it => it.reason is :already_approved)

  if approved > 0 or not @refused.is_empty() {
    <div class="alert {if @refused.is_empty() { "success" } else { "warning" }}">
      <div>
        <strong>{counts(approved, @refused.size)}</strong>
        for it in @refused { <p>{it.line()}</p> }
      </div>
    </div>
  }
  if not @already_approved.is_empty() {
    <div class="alert">
      <div>
        for it in @already_approved { <p>{it.line()}</p> }
      </div>
    </div>
  }
}

fn counts(approved: Int, refused: Int) -> Text {
  done = "{approved.with_noun("itinerary was", "itineraries were")} approved"
  if refused == 0 { "{done}." } else { "{done}, and {refused.with_noun("wasn't", "weren't")}." }
}

fn LeftOut.line(self) -> Text {
  match @reason {
    :already_approved => "{@title}: This itinerary was already approved."
    :refused(why) => "{@title}: {why}"
  }
}
