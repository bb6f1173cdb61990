// These tests run the real main on a simulated machine.
import server/scenarios { CommandResult, read_file_bytes, run_command, write_file }
import ./lattice { Lattice }
import ./picture { Picture }
import ./sketch { Sketch }

fn with_tool(scene: fn()) { scenarios.run(main, autostart: false, scene) }

fn saved(name: Str) -> List<u8> { read_file_bytes(name) else panic("{name} wasn't written") }

fn refusal(message: Str) -> CommandResult {
  CommandResult { exit_code: 1, stderr: "sparsepix: {message}\n" }
}

fn ramp_file() -> List<u8> {
  sketch_file.encode(Sketch {
    lattice: Lattice { width: 3, height: 1, spacing: 1 },
    palette: [[0, 0, 0], [200, 100, 50]],
    kept: [0, none, 1],
    essentials: [],
  })
}

test "decode writes the picture and the preview" with scenarios {
  with_tool(() => {
    write_file("ramp.spx", ramp_file())
    expect run_command("decode ramp.spx out.png --preview preview.png") == CommandResult {}
    expect png.decode(saved("out.png"))
      == Picture { width: 3, height: 1, samples: [0, 0, 0, 100, 50, 25, 200, 100, 50] }
    expect png.decode(saved("preview.png")).row(0)[9..] == [0, 0, 0, 184, 188, 200, 200, 100, 50]
  })
}

test "decode refuses what it can't read, and writes nothing" with scenarios {
  with_tool(() => {
    write_file("short.spx", ramp_file()[..12])
    write_file("words.txt", "hello")
    expect run_command("decode short.spx out.png")
      == refusal("short.spx: the file is damaged or incomplete")
    expect run_command("decode words.txt out.png")
      == refusal("words.txt: it isn't a file that this version of sparsepix can decode")
    expect run_command("decode missing out.png")
      == CommandResult { exit_code: 2, stderr: "sparsepix: \"missing\": no such file or folder\n" }
    expect read_file_bytes("out.png") is none
  })
}

test "decode doesn't write one file over another" with scenarios {
  with_tool(() => {
    write_file("ramp.spx", ramp_file())
    expect run_command("decode ramp.spx ./ramp.spx")
      == refusal("writing ./ramp.spx would overwrite ramp.spx")
    expect run_command("decode ramp.spx out.png --preview ./out.png")
      == refusal("writing ./out.png would overwrite out.png")
    expect saved("ramp.spx") == ramp_file() and read_file_bytes("out.png") is none
  })
}
