import test_tabs { css }
import server/scenarios { TestClient, anonymous }
import ./account { joined }
import ../share/examples { hanle }
import ./main { play }
import ./people { invited }

with scenarios

// Returns Dolma, a manager who has set the site up.
pub fn open_site() -> TestClient {
  (dolma, _) = invited("Dolma", :manager)
  _ = dolma.send(Server.setup.save(Edit.of(none, some(hanle()))))
  dolma
}

test "a visitor reads the policy, and the stops from the top down" with test_tabs {
  play(() => {
    tab = joined("Ann").open_tab("/")
    expect tab.is_visible("The manager hasn't listed the stops or set the policy yet.")
    _ = open_site()
    tab.reload()
    expect tab.texts(css(".stats dt + dd")) == ["3,500 m", "500 m", "2 nights"]
    expect tab.is_visible("Go no higher for this long after each 1,000 m climbed above 2,500 m.")
    expect tab.texts(css(".stops div"))
      == ["Hanle village", "Nyoma", "Chumathang", "Leh", "Upshi", "Delhi"]
    expect tab.texts(css(".stops .number"))
      == ["4,300 m", "4,180 m", "3,950 m", "3,500 m", "3,400 m", "220 m"]
  })
}

test "a visitor can't change the site, and a stranger can't read it" {
  play(() => {
    saving = Server.setup.save(Edit.of(none, some(hanle())))
    expect joined("Ann").send(saving) fails e and e.kind is :forbidden
    expect anonymous().send(Server.setup.current()) fails e and e.kind is :signed_out
  })
}
