// Everyone's itineraries, for a manager.
import locale
import extra/data_table
import widgets/tabs
import ../../share/status { Status }
import ../../src/approvals { Listing }
import ./layout { Shell }
import ./outlook { StatusBadge }

table Pile     | label: Str     | if_empty: Str {
  waiting      | "To approve"   | "Nothing is waiting for approval."
  with_visitor | "With visitor" | "No visitor has anything to fix."
  approved     | "Approved"     | "No visit ahead is approved."
  past         | "Past"         | "No visit has ended yet."
}

table pile_of(status: Status) -> Pile {
  :awaiting                                   => :waiting
  :sent_back or :incomplete or :breaks_policy => :with_visitor
  :approved                                   => :approved
  :completed or :expired or :canceled         => :past
}

view ApprovalsScreen(edit pile: Pile = :waiting) at "/approvals" in Shell {
  live listings = await Server.approvals.list()

  <title>"Approvals"</title>
  <header>
    <hgroup>
      <h1>"Approvals"</h1>
      <p>"Open an itinerary to read it and decide."</p>
    </hgroup>
  </header>
  <tabs.Tabs
    id="piles"
    aria-label="Itineraries"
    items={Pile.all}
    selected={@pile}
    on.select={@pile = value}
  >
    view label(tab) {
      "{tab.label} ({@listings.count(it => pile_of(it.status) == tab)})"
    }
  </tabs.Tabs>
  <tabs.Panel id="piles" class="card">
    <Listings
      key={@pile}
      pile={@pile}
      listings={@listings.filter(it => pile_of(it.status) == @pile)}
    />
  </tabs.Panel>
}

view Listings(pile: Pile, listings: List<Listing>) {
  live columns = [
    data_table.column("visitor", "Visitor"),
    data_table.column("purpose", "Purpose", cell_class: "wrap"),
    data_table.column("first_night", "First night"),
    data_table.column("arrival", "Arrives"),
    data_table.column("departure", "Leaves"),
    data_table.column("status", "Status", cell_class: "card-top"),
  ]
  live table = data_table.table(
    listings,
    it => it.id,
    @columns,
    default_sort: if pile is :past { "-first_night" } else { "first_night" },
  )

  <data_table.DataTable table={@table} label="Itineraries" empty={pile.if_empty}>
    view cell(listing, field) {
      match field {
        "visitor" => <a class="row-link" href="/itineraries/{listing.id}">{listing.visitor}</a>
        "status" => <StatusBadge status={listing.status}/>
        "first_night" => "{locale.date(listing.first_night)}"
        "arrival" => "{locale.date(listing.arrival)}"
        "departure" => "{locale.date(listing.departure)}"
        else => "{@table.cell_text(listing, field)}"
      }
    }
  </data_table.DataTable>
}
