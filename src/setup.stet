// The observatory, its stops and its policy, which everyone reads and a manager sets.
import calls { Edit }
import server/backend { Staff, User }
import ../share/mountain { Mountain }
import ./state { State }

// This is none until a manager has set the site up.
export query current(_user: User, db: State) -> Mountain? { db.mountain }

// allow(mass-assignment): a manager may set every field of the Mountain.
export mutation save(_manager: Staff, edit db: State, change: Edit<Mountain?>) -> Mountain? {
  changed = change.over(db.mountain) else fail calls.invalid("Describe the observatory first.")
  db.mountain = changed
  db.mountain
}
