// Ticking the itineraries that await approval.
import icons { Icon }
import locale
import extra/data_table/selection
import ../../src/approvals { ListedItinerary }

// The list follows edits as they come, so a row may be newer than the one that was read. By id,
// this has each row's revision when it was first listed, or when its own box was last ticked. A
// view's var wouldn't last through Back.
var revisions_read = Map<Text, Int>()

fn revision_read(row: ListedItinerary) -> Int {
  @revisions_read.get(row.visit.id) else row.revision
}

pub fn has_changed(row: ListedItinerary) -> Bool { revision_read(row) != row.revision }

// Once the button has approved these, one that comes back to the list isn't called changed.
pub fn treat_as_new(ids: [Text]) {
  approved = Set.of(ids)
  @revisions_read.retain((id, _) => not approved.has(id))
}

// The table's own selection won't do, since a search clears it.
pub helper ticks(rows: List<ListedItinerary>) {
  var selected = selection.empty<ListedItinerary>()

  // Each has the revision that was read, so that the server refuses one that has changed since.
  pub live all = @selected.picked.values().sorted_by(it => it.visit.first_night)
  pub live listed: Set<Text> = @selected.among(Set.of(rows.map(it => it.visit.id)))
  pub live changed = rows.filter(row => has_changed(row))

  task remember {
    restart on rows

    for row in rows { @revisions_read[row.visit.id] = revision_read(row) }
  }

  pub fn set(chosen: [ListedItinerary], is_ticked: Bool) {
    @selected.set(
      chosen.map(row => (row.visit.id, ListedItinerary { ..row, revision: revision_read(row) })),
      is_ticked,
    )
  }
}

pub view TickBox(ticks: ticks, row: ListedItinerary) {
  <label class="tick">
    <input
      type="checkbox"
      aria-label="Tick {title(row)}"
      checked={ticks.listed.has(row.visit.id)}
      on.change={
        if checked { @revisions_read[row.visit.id] = row.revision }
        ticks.set([row], checked)
      }
    />
  </label>
}

// A visitor may have several rows.
pub fn title(row: ListedItinerary) -> Text {
  "{row.visit.visitor}, first night {locale.date(row.visit.first_night)}"
}

// `page` has the rows that are shown.
pub view TickBar(ticks: ticks, page: List<ListedItinerary>, on.approve) {
  live ticked_here = page.count(row => ticks.listed.has(row.visit.id))

  <div class="row tick-bar">
    <label>
      <input
        type="checkbox"
        disabled={page.is_empty()}
        checked={0 < @ticked_here == page.size}
        indeterminate={0 < @ticked_here < page.size}
        on.change={ticks.set(page, checked)}
      />
      "All on this page"
    </label>
    <button class="primary" disabled={ticks.listed.is_empty()} on.click={await on.approve()}>
      <Icon name={icons.check}/>
      if ticks.listed.is_empty() { "Approve" } else { "Approve {ticks.listed.size}" }
    </button>
  </div>
  if not ticks.changed.is_empty() {
    <p class="alert warning changed">
      "Changed since you first saw this list: {locale.list(ticks.changed.map(it => it.visit.visitor))}. To approve a row that has changed, read it again and tick its own box anew."
    </p>
  }
}
