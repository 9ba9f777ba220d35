// For scenes that upgrade the server.
import server/backend
import server/http
import server/saved_state
import server/scenarios
import ./main { scene_settings, this_release }
import ./people
import ./routes
import ./state { database }

// Until `start(["RELEASE=this"])`, the server stands in for a release from before check-ins, by
// never beginning the watch.
pub fn play_from_last_release(scene: fn()) {
  scenarios.run(either_release, settings: scene_settings(), scene)
}

fn either_release() -> u8 {
  if Env.get("RELEASE") == "this" { return this_release() }
  serve_unwatched() catch _ { return 1 }
  0
}

fn serve_unwatched() {
  with saved_state.Store = database.open(state.store_options) {
    people.add_first_admin()
    http.serve(
      "127.0.0.1",
      scenarios.port,
      routes.config(),
      routes.identify,
      backend.error_response,
      store: database.upkeep(),
      router => routes.add(edit router),
    )
  }
}
