// The sparsepix command. Only this file touches files or prints.
import cli
import io
import system
import ./png
import ./preview
import ./sketch_file

// Keeps a few of a picture's pixels in a tiny file, and restores the rest from them.
type Command =
  | decode(file: cli.File, picture: cli.File, Decode)  // restore a picture, as a PNG

data Decode {
  preview: cli.File?,  // also write the preview that `encode` wrote
}

Command is cli.Cli
Decode is cli.Cli { preview as "--preview PNG" }

// A request that can't be met, for a reason that's in its files or its options.
data Refusal { message: Text }

fn decode(file: cli.File, picture: cli.File, options: Decode) {
  check_outputs([file], [picture].list() + [options.preview].filter_map(given => given))
  contents = io.read(file.path())
  sketch = sketch_file.decode(contents) catch problem {
    fail Refusal { message: "{file}: {problem.message}" }
  }

  io.save(picture.path(), png.encode(sketch.restore()))
  if options.preview is some(wanted) { io.save(wanted.path(), png.encode(preview.draw(sketch))) }
}

// Refuses an output that would replace an input or another output.
fn check_outputs(inputs: [cli.File], outputs: [cli.File]) {
  for index, output in outputs {
    for other in inputs + outputs[..index] {
      // Only `is_within` can compare files that don't exist yet.
      if io.is_same_file(output.path(), other.path()) or io.is_within(output.path(), other.path()) {
        fail Refusal { message: "writing {output} would overwrite {other}" }
      }
    }
  }
}

fn run(command: Command) {
  match command {
    :decode(file, picture, options) => decode(file, picture, options)
  }
}

fn main() -> u8 {
  command = cli.read<Command>("sparsepix") catch e { return cli.report(e) }
  run(command) catch e {
    return match e {
      Refusal(refusal) => io.report(1, "sparsepix: {system.unquoted_line(refusal.message)}")
      io.Error(reason) => io.report(2, "sparsepix: {reason}")
    }
  }

  0
}
