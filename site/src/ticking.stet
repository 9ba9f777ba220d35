// Ticking the itineraries that await approval, and approving those together.
import calls { Seen }
import icons { Icon }
import locale
import extra/data_table/selection
import ../../src/approvals { ListedItinerary, Refusal }
import ../../src/itineraries { Version }

// The list follows edits as they come, so a row may be newer than the one that was read. By id,
// this has each row's revision when it was first listed, or when its own box was last ticked. A
// view's var wouldn't last through Back.
var revisions_read = Map<Text, Int>()

fn revision_read(row: ListedItinerary) -> Int {
  @revisions_read.get(row.visit.id) else row.revision
}

pub fn has_changed(row: ListedItinerary) -> Bool { revision_read(row) != row.revision }

// The table's own selection won't do, since a search clears it.
pub helper ticks(rows: List<ListedItinerary>) {
  var selected = selection.empty<ListedItinerary>()

  // Each has the revision that was read, so that the server refuses one that has changed since.
  pub live all = @selected.picked.values().sorted_by(it => it.visit.first_night)
  pub live listed: Set<Text> = @selected.among(Set.of(rows.map(it => it.visit.id)))
  pub live changed = rows.filter(row => has_changed(row))

  task remember {
    restart on rows

    for row in rows { @revisions_read[row.visit.id] = revision_read(row) }
  }

  pub fn set(chosen: [ListedItinerary], is_ticked: Bool) {
    @selected.set(
      chosen.map(row => (row.visit.id, ListedItinerary { ..row, revision: revision_read(row) })),
      is_ticked,
    )
  }
}

pub view TickBox(ticks: ticks, row: ListedItinerary) {
  <label class="tick">
    <input
      type="checkbox"
      aria-label="Tick {title(row)}"
      checked={ticks.listed.has(row.visit.id)}
      on.change={
        if checked { @revisions_read[row.visit.id] = row.revision }
        ticks.set([row], checked)
      }
    />
  </label>
}

// A visitor may have several rows.
fn title(row: ListedItinerary) -> Text {
  "{row.visit.visitor}, first night {locale.date(row.visit.first_night)}"
}

// A ticked itinerary that the press didn't approve. `reason` is shown only while nobody else has.
data Skipped { key id: Text, title: Text, was_approved: Bool, reason: Text }

data Report { approved: Int, skipped: List<Skipped> }

// `page` has the rows that are shown, and `approved_ids` has every itinerary that's approved.
pub view TickBar(ticks: ticks, page: List<ListedItinerary>, approved_ids: Set<Text>) {
  var report: Report? = none
  live ticked_here = page.count(row => ticks.listed.has(row.visit.id))

  fn approve() {
    (ticked, listed) = (copy ticks.all, copy ticks.listed)
    versions = ticked
      .filter(it => listed.has(it.visit.id))
      .map(it => Version { id: it.visit.id, revision: it.revision })
    @report = none

    // allow(unchecked-edit): these are the revisions that were read, which no refresh changes.
    tally = await Server.approvals.approve_each(Seen.of(versions))
    ticks.set(ticked, false)
    approved = Set.of(tally.approved)
    @revisions_read.retain((id, _) => not approved.has(id))
    already_approved = Set.of(tally.already_approved)
    @report = Report {
      approved: approved.size,
      skipped: ticked.filter(it => not approved.has(it.visit.id)).map(it => Skipped {
        id: it.visit.id,
        title: title(it),
        was_approved: already_approved.has(it.visit.id),
        reason: why_not(it, tally.refused),
      }),
    }
  }

  <div class="row tick-bar">
    <label>
      <input
        type="checkbox"
        disabled={page.is_empty()}
        checked={0 < @ticked_here == page.size}
        indeterminate={0 < @ticked_here < page.size}
        on.change={ticks.set(page, checked)}
      />
      "All on this page"
    </label>
    <button class="primary" disabled={ticks.listed.is_empty()} on.click={await approve()}>
      <Icon name={icons.check}/>
      if ticks.listed.is_empty() { "Approve" } else { "Approve {ticks.listed.size}" }
    </button>
  </div>
  if not ticks.changed.is_empty() {
    <p class="alert warning changed">
      "Changed since you first saw this list: {locale.list(ticks.changed.map(it => it.visit.visitor))}. To approve a row that has changed, read it again and tick its own box anew."
    </p>
  }
  <div class="report" role="status">
    if @report is some(report) { <Outcome report={report} approved_ids={approved_ids}/> }
  </div>
}

// The server says nothing of one that had left the list, since that wasn't sent.
fn why_not(row: ListedItinerary, refused: [Refusal]) -> Text {
  refused.first_where(it => it.id == row.visit.id)?.reason
    else "This itinerary was no longer waiting for approval."
}

// The list knows of those that weren't sent, and of any that's approved while this is shown.
view Outcome(report: Report, approved_ids: Set<Text>) {
  var approved_at_first = approved_ids  // A later edit doesn't change what the press found.

  fn is_approved(it: Skipped) -> Bool {
    it.was_approved or @approved_at_first.has(it.id) or approved_ids.has(it.id)
  }

  live refused = report.skipped.filter(it => not is_approved(it))
  live already_approved = report.skipped.filter(it => is_approved(it))

  if report.approved > 0 or not @refused.is_empty() {
    <div class="alert {if @refused.is_empty() { "success" } else { "warning" }}">
      <div>
        <strong>{summary(report.approved, @refused.size)}</strong>
        for it in @refused { <p>"{it.title}: {it.reason}"</p> }
      </div>
    </div>
  }
  if not @already_approved.is_empty() {
    <div class="alert">
      <div>
        for it in @already_approved { <p>"{it.title}: This itinerary was already approved."</p> }
      </div>
    </div>
  }
}

fn summary(approved: Int, refused: Int) -> Text {
  done = "{approved.with_noun("itinerary was", "itineraries were")} approved"
  if refused == 0 { "{done}." } else { "{done}, and {refused.with_noun("wasn't", "weren't")}." }
}
