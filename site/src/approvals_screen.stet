// Everyone's itineraries, for a manager.
import locale
import extra/data_table
import widgets/tabs
import ../../share/status { Status }
import ../../src/approvals { ListedItinerary }
import ./approving { LastPress }
import ./layout { Shell }
import ./outlook { StatusBadge }
import ./ticking { TickBar, TickBox }

table Pile     | label: Str     | if_empty: Str {
  waiting      | "To approve"   | "Nothing is waiting for approval."
  with_visitor | "With visitor" | "No visitor has anything to fix."
  approved     | "Approved"     | "No visit ahead is approved."
  past         | "Past"         | "No visit has ended yet."
}

table pile_of(status: Status) -> Pile {
  :awaiting                                   => :waiting
  :sent_back or :incomplete or :breaks_policy => :with_visitor
  :approved                                   => :approved
  :completed or :expired or :canceled         => :past
}

view ApprovalsScreen(edit pile: Pile = :waiting) at "/approvals" in Shell {
  live rows = await Server.approvals.list()

  <title>"Approvals"</title>
  <header>
    <hgroup>
      <h1>"Approvals"</h1>
      <p>"Open an itinerary to read it and decide, or tick several and approve them together."</p>
    </hgroup>
  </header>
  <tabs.Tabs
    id="piles"
    aria-label="Itineraries"
    items={Pile.all}
    selected={@pile}
    on.select={@pile = value}
  >
    view label(tab) {
      "{tab.label} ({@rows.count(it => pile_of(it.visit.status) == tab)})"
    }
  </tabs.Tabs>
  <tabs.Panel id="piles" class="card stack">
    <PileTable key={@pile} pile={@pile} everyone={@rows}/>
  </tabs.Panel>
}

view PileTable(pile: Pile, everyone: List<ListedItinerary>) {
  live rows = everyone.filter(it => pile_of(it.visit.status) == pile)
  live table = data_table.table(
    @rows,
    it => it.visit.id,
    columns_of(pile),
    default_sort: if pile is :past { "-visit.first_night" } else { "visit.first_night" },
  )
  live ticks = ticking.ticks(if pile is :waiting { @rows } else { [] })
  live approver = approving.approver(@ticks, everyone)

  <data_table.Toolbar table={@table}/>
  if pile is :waiting {
    <TickBar
      ticks={@ticks}
      page={@table.page.map(it => it.record)}
      on.approve={await @approver.press()}
    />
    <LastPress outcome={@approver.outcome}/>
  }
  <data_table.Table table={@table} label="Itineraries" empty={pile.if_empty}>
    view cell(row, field) {
      visit = row.visit
      match field {
        "visit.visitor" => {
          if pile is :waiting { <TickBox ticks={@ticks} row={row}/> }
          <a class="row-link" href="/itineraries/{visit.id}">{visit.visitor}</a>
        }
        "visit.status" => {
          <StatusBadge status={visit.status}/>
          if pile is :waiting and row.has_unread_correction {
            " " <span class="badge warning">"Corrected"</span>
          }
          if pile is :waiting and ticking.has_changed(row) {
            " " <span class="badge warning">"Changed"</span>
          }
        }
        "visit.first_night" => "{locale.date(visit.first_night)}"
        "visit.arrival" => "{locale.date(visit.arrival)}"
        "visit.departure" => "{locale.date(visit.departure)}"
        else => "{@table.cell_text(row, field)}"
      }
    }
  </data_table.Table>
  <data_table.Footer table={@table}/>
}

fn columns_of(pile: Pile) -> List<data_table.Column> {
  columns = [
    data_table.column("visit.visitor", "Visitor"),
    data_table.column("visit.purpose", "Purpose", cell_class: "wrap"),
    data_table.column("visit.first_night", "First night"),
    data_table.column("visit.arrival", "Arrives"),
    data_table.column("visit.departure", "Leaves"),
    data_table.column("way", "Way up", cell_class: "wrap way"),
    data_table.column("visit.status", "Status", cell_class: "card-top"),
  ]
  columns.filter(it => it.field != "way" or pile is :waiting)
}
