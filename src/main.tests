// Scenes run the real main on a simulated network, disk and clock.
import server/scenarios
import ./account { joined }  // so that stet eval has it

// Starts the server and runs a scene.
pub fn play(scene: fn()) {
  relay = relay_setting()
  scenarios.run(main, settings: fixed_settings + [relay[..]], scene)
}

// The same routes, store and cores, but no page. Loading that is most of a short scene's work, so
// this lets `simulate` try several times as many orders.
pub fn play_without_page(request_memory: Int = routes.config().memory, scene: fn()) {
  relay = relay_setting()
  limits = http.Config { ..routes.config(), memory: request_memory }
  scenarios.run(() => main_without_page(limits), settings: fixed_settings + [relay[..]], scene)
}

const fixed_settings: [Str] = [
  "ADMIN_EMAIL=admin@example.com",
  "ADMIN_PASSWORD=a-password",
  "MAIL_FROM=app@example.com",
  "SITE_URL=https://app.example",
]

fn relay_setting() -> Text { "SMTP={scenarios.mail_relay_address("smtp")}" }

fn main_without_page(limits: http.Config) -> u8 {
  serve_calls(limits) catch _ { return 1 }
  0
}

fn serve_calls(limits: http.Config) {
  with saved_state.Store = database.open(state.store_options) {
    people.add_first_admin()
    cores.each(config.core_count(scenarios.port), _ => {
      http.serve(
        "127.0.0.1",
        scenarios.port,
        limits,
        routes.identify,
        backend.error_response,
        store: database.upkeep(),
        router => routes.add(edit router),
      )
    })
  }
}
