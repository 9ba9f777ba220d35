// A manager approves several itineraries at once, from the list.
import test_tabs { BrowserTab, css }
import server/scenarios { wait }
import ../../share/examples { chumathang, delhi, hanle, leh, nyoma, plan_by, upshi }
import ../../share/mountain { Stop }
import ../account { joined }
import ../approvals { approved }
import ../itineraries { registered, replan }
import ../main { play }
import ../setup { open_site, set_mountain }

with scenarios, test_tabs

fn ways(tab: BrowserTab) -> List<Text> { tab.texts(css("td.way")) }

test "a row gives each run at one stop once, or says Direct" {
  play(() => {
    dolma = open_site()
    _ = registered(joined("Ann"), plan_by([leh, leh, leh, upshi, leh, chumathang, nyoma]))
    expect ways(dolma.open_tab("/approvals")) == ["Leh ×3 → Upshi → Leh → Chumathang → Nyoma"]

    var lenient = hanle()
    lenient.policy.entry_altitude = 4_500
    set_mountain(dolma, lenient)
    _ = registered(joined("Bo"), plan_by([], from: 9))
    expect ways(dolma.open_tab("/approvals"))[0] == "Direct"
  })
}

test "a closed stop and a new one of the same name are two runs" {
  play(() => {
    (dolma, ann) = (open_site(), joined("Ann"))
    id = registered(ann, plan_by(from: 1))
    wait(24h)
    var moved = hanle()
    moved.stops.retain(stop => stop.id != leh)
    moved.stops.push(Stop { id: 7, name: "Leh", altitude: 3_500 })
    set_mountain(dolma, moved)
    replan(ann, id, plan_by([leh, 7, 7, chumathang, nyoma, nyoma], from: 1))
    expect ways(dolma.open_tab("/approvals")) == ["Leh → Leh ×2 → Chumathang → Nyoma ×2"]
  })
}

test "a corrected itinerary's row says so" {
  play(() => {
    (dolma, ann) = (open_site(), joined("Ann"))
    id = approved(dolma, ann, plan_by(from: 1))
    wait(24h)
    replan(ann, id, plan_by([delhi, leh, leh, leh, chumathang, nyoma], from: 1))
    tab = dolma.open_tab("/approvals")
    expect ways(tab) == ["Delhi → Leh ×3 → Chumathang → Nyoma"]
    expect tab.texts(css("td .badge")) == ["Awaiting approval", "Corrected"]
  })
}
