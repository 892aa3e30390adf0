// The command's tests are in end_to_end/, which has a file for each topic.
import server/scenarios
import ./end_to_end/helpers { carrier, sweep }

// Lets `scene` run the real main, and the real jn, on a simulated machine that has two of the
// examples as files.
pub fn with_tool(scene: fn()) {
  scenarios.run(main, autostart: false, files: [("sweep", sweep), ("carrier", carrier)], scene)
}
