// The mountain and the plans that the tests share.
import time { Date }
import ./mountain { Mountain, Policy, Stop, StopId }
import ./plan { Nights, Plan }

pub const delhi = 1
pub const leh = 2
pub const upshi = 3
pub const chumathang = 4
pub const nyoma = 5
pub const village = 6

// The stops are out of order on purpose. The fastest way up takes five nights: one at Leh and two
// more to rest there, one at Chumathang, and one at Nyoma or the village.
pub fn hanle() -> Mountain {
  Mountain {
    name: "Hanle Observatory",
    altitude: 4_500,
    policy: Policy {
      entry_altitude: 3_500,
      nightly_climb: 500,
      rest_after: 1_000,
      rest_floor: 2_500,
      rest_nights: 2,
    },
    stops: [
      Stop { id: nyoma, name: "Nyoma", altitude: 4_180 },
      Stop { id: leh, name: "Leh", altitude: 3_500 },
      Stop { id: village, name: "Hanle village", altitude: 4_300 },
      Stop { id: delhi, name: "Delhi", altitude: 220 },
      Stop { id: chumathang, name: "Chumathang", altitude: 3_950 },
      Stop { id: upshi, name: "Upshi", altitude: 3_400 },
    ],
  }
}

pub fn hanle_without(ids: [StopId]) -> Mountain {
  Mountain { ..hanle(), stops: hanle().stops.filter(stop => not ids.has(stop.id)) }
}

// A scene starts on Monday, March 1.
pub fn march(day: Int) -> Date { Date { year: 2027, month: 3, day } }

pub const safe_way: Nights = [leh, leh, leh, chumathang, nyoma]

// By default this sets off on March 10, arrives on the 15th, and leaves on the 18th.
pub fn plan_by(nights: Nights = safe_way, from: Int = 10) -> Plan {
  Plan { purpose: "Quasars", first_night: march(from), nights, nights_on_site: 3 }
}
