// Runs the real main on a simulated machine. The tests that do so are in commands/, by subject.
import server/scenarios

pub fn with_no_table(scene: fn()) { scenarios.run(main, autostart: false, scene) }
