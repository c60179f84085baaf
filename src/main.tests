// The tests of the whole program are in src/tests/, by rule. A file such as reading.tests gives
// commands, and reading_engine.tests calls the engine on a fake disk, where it can choose any
// tiling and fail any write.
import server/scenarios { write_file }
import ./tests/helpers/tool { original }

// Runs the real main on a simulated machine, where the file `a` holds a small matrix.
pub fn with_tool(scene: fn()) {
  scenarios.run(main, autostart: false, () => {
    write_file("a", original())
    scene()
  })
}
