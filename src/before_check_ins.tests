// For scenes that upgrade the server from a release that had no check-ins.
import server/backend
import server/http
import server/saved_state
import server/scenarios { kill, start }
import ./main { real_main, scene_settings }
import ./people
import ./routes
import ./state { database }

// Until `upgrade_to_check_ins`, today's server stands in for that release, by never beginning the
// watch.
pub fn play_from_before_check_ins(scene: fn()) {
  scenarios.run(before_or_after, settings: scene_settings(), scene)
}

pub fn upgrade_to_check_ins() {
  kill()
  start(["CHECK_INS=on"])
}

fn before_or_after() -> u8 {
  if Env.get("CHECK_INS") == "on" { return real_main() }
  serve_unwatched() catch _ { return 1 }
  0
}

fn serve_unwatched() {
  with saved_state.Store = database.open(state.store_options) {
    people.add_first_admin()
    http.serve(
      "127.0.0.1",
      scenarios.port,
      routes.config(),
      routes.identify,
      backend.error_response,
      store: database.upkeep(),
      router => routes.add(edit router),
    )
  }
}
