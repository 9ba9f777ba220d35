// Scenes run the real main on a simulated network, disk and clock.
import server/scenarios
import ./account { joined }  // so that stet eval has it

// Starts the server and runs a scene.
pub fn play(scene: fn()) { scenarios.run(main, settings: scene_settings(), scene) }

// Put any settings that the server needs here, as in "LIMIT=5".
fn scene_settings() -> List<Text> {
  [
    "ADMIN_EMAIL=admin@example.com",
    "ADMIN_PASSWORD=a-password",
    "SMTP={scenarios.mail_relay_address("smtp")}",
    "MAIL_FROM=app@example.com",
    "SITE_URL=https://app.example",
  ]
}

// Until `start(["RELEASE=this"])`, the server stands in for a release from before check-ins, by
// never beginning the watch.
pub fn play_from_last_release(scene: fn()) {
  scenarios.run(either_release, settings: scene_settings(), scene)
}

fn either_release() -> u8 {
  if Env.get("RELEASE") == "this" { return main() }
  serve_unwatched() catch _ { return 1 }
  0
}

fn serve_unwatched() {
  with saved_state.Store = database.open(state.store_options) {
    people.add_first_admin()
    http.serve(
      "127.0.0.1",
      scenarios.port,
      routes.config(),
      routes.identify,
      backend.error_response,
      store: database.upkeep(),
      router => routes.add(edit router),
    )
  }
}
