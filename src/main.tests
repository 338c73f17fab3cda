// The scenes in src/scenes/ run the real server on a simulated network, disk and clock. They start
// it from here, since no other file can name `main`.
import server/scenarios
import ./steps { admin_settings, hire, open_small_studio }

pub fn with_server(scene: fn()) { scenarios.run(main, settings: admin_settings, scene) }

// The same with a small phrasebook, Eve as its editor and Mo as a moderator.
pub fn with_studio(scene: fn()) {
  with_server(() => {
    _ = open_small_studio()
    _ = hire("mo", "moderator")
    scene()
  })
}
