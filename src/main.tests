// The files that a run saves and keeps. The rest of the command's tests are in main_*.tests.
import server/scenarios { read_file_bytes, set_disk_fault, write_file }
import ./command { Command, aluminium, iron }

// Runs the scene on a simulated machine that has the real main.
pub fn with_tool(scene: fn()) { scenarios.run(main, autostart: false, scene) }

test "the film is saved where --out says" with scenarios {
  with_tool(() => {
    expect Command { ..iron, radius: "2", out: "iron.ppm" }.run().exit_code == 0
    expect read_file_bytes("iron.ppm") is some(saved) and saved.starts_with("P6\n126 350\n255\n")
  })
}

test "a film that can't be saved is reported, and the old one is kept" with scenarios {
  with_tool(() => {
    write_file("film.ppm", "old")
    set_disk_fault(:full)
    result = Command { ..iron, radius: "2" }.run()
    expect result.exit_code == 1 and result.stderr.starts_with("debye: couldn't save the film: ")
    expect read_file_bytes("film.ppm") is some(kept) and kept == "old".bytes
  })
}

test "a film isn't saved in a folder that's missing, and no list is printed" with scenarios {
  with_tool(() => {
    result = Command { ..aluminium, out: "missing/film.ppm" }.run()
    expect result.exit_code == 1 and result.stdout == ""
    expect result.stderr.starts_with("debye: couldn't save the film: ")
    expect read_file_bytes("missing/film.ppm") is none
  })
}
