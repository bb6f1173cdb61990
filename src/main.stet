// The sparsepix command. Only this file touches files or prints.
import cli
import file_details
import io
import system
import unix { FileInfo }
import ./gray
import ./inks
import ./judge { Request }
import ./marks
import ./picture { Picture }
import ./png
import ./preview
import ./search
import ./sketch { Sketch }
import ./sketch_file

// Files are written only by the two commands, and read only whole, by name. The rest only looks.
claim never uses files except [
  io.read,
  io.save,
  io.stat,
  io.is_same_file,
  io.is_within,
  file_details.resolve_link,
  FileInfo.open_parent,
]

claim never uses io.save except [encode, decode]

// Nothing is saved over an input, or over another output that isn't empty.
claim before io.read(_, _) { not io.save called }

claim before io.save(path, _, _) { overwrites_nothing(path) }

// Nothing is printed into an output, which would add to its size and spoil it.
claim before Console.print(_) {
  every io.save(path, _, _) returned _ { io.is_same_file(path, stdout_path()) returned false }
}

spec fn overwrites_nothing(path: Path) -> Bool {
  is_no_input(path)
    and after io.save(other, bytes, _) returned _ { bytes.is_empty() or are_apart(path, other) }
}

spec fn is_no_input(path: Path) -> Bool {
  every io.read(other, _) returned _ { are_apart(path, other) }
}

// Whether the system has said that these paths lead to different files.
spec fn are_apart(output: Path, other: Path) -> Bool {
  io.is_same_file(output, other) returned false and io.is_within(output, other) returned false
}

// Whether the system has said that there are no bytes to lose at this path.
spec fn is_vacant(path: Path) -> Bool {
  any io.stat(asked) returned found { asked == path and not has_bytes(found) }
}

// An input may be slow to arrive, so what the system said before it came isn't enough.
spec fn is_still_vacant(path: Path) -> Bool {
  io.read called and after io.read(_, _) returned _ { is_vacant(path) }
}

spec fn has_bytes(found: io.Stat?) -> Bool {
  found is some(stat) and stat.kind is :file and stat.size > 0
}

fn stdout_path() -> Path { "/dev/stdout" }

// Keeps a few of a picture's pixels in a tiny file, and restores the rest from them.
type Command =
  // make FILE from a PNG picture, and a PNG preview of it
  | encode(picture: cli.File, file: cli.File, preview: cli.File, Encode)
  // restore FILE as a PNG picture
  | decode(file: cli.File, picture: cli.File, Decode)

data Encode {
  budget: Size = 2000,          // the most bytes that FILE may have
  rounds: Size = 10,            // how many more rounds of moves to try, after the first few
  essential: List<marks.Area>,  // keep this pixel or rectangle exactly
  masks: List<cli.File>,        // keep exactly each pixel that isn't white in this picture
  inks: inks.Inks,              // draw the pixels within TOLERANCE of this color exactly in it
  gray: Bool,                   // send the picture in shades of gray
  force: Bool,                  // replace outputs that are already there
}

data Decode {
  preview: cli.File?,  // also write the preview that `encode` wrote
  force: Bool,         // replace outputs that are already there
}

Command is cli.Cli

Encode is cli.Cli {
  budget as "--budget BYTES",
  essential as "--essential X,Y[,W,H]",
  masks as "--mask PNG",
  inks as "--ink RRGGBB[,TOLERANCE]"
}

Decode is cli.Cli { preview as "--preview PNG" }

// A request that can't be met, for a reason that's in its files or its options.
data Refusal { message: Text }

fn encode(source: cli.File, file: cli.File, preview_file: cli.File, options: Encode) {
  claim before io.save(path, _, _) { overwrites_nothing(path) }

  // Only --force replaces a file, and nobody waits for an input to be told so.
  claim before io.save(path, _, _) { options.force or is_still_vacant(path) }
  claim before io.read(_, _) {
    options.force or (is_vacant(file.path()) and is_vacant(preview_file.path()))
  }

  // Nothing is saved but a file that the judge passed, and the preview that's drawn from its bytes.
  claim before io.save(path, bytes, _) {
    any read_request(from, asked) returned request {
      any search.best_file(_, rounds) returned best {
        from == source
          and asked == options
          and rounds == options.rounds
          and is_to_send(best.request, request, options)
          and if path == file.path() and bytes == best.file {
            bytes.size <= options.budget
              and if judge.restored_from(bytes) returns restored {
                judge.is_faithful(restored, request)
                  and if options.gray { judge.is_all_gray(restored) }
              }
          } else {
            path == preview_file.path()
              and (bytes.is_empty()
                or (sketch_file.decode(best.file) returns sketch and is_preview(bytes, sketch)))
          }
      }
    }
  }

  // It doesn't succeed with an output left unsaved.
  claim if succeeds {
    io.save(file.path()) returned _ and ends_with_preview(preview_file)
  }

  // It has no other reasons to refuse than these.
  claim if fails Refusal(_) {
    clashes(file, [source].list() + options.masks)
      or clashes(preview_file, [source].list() + options.masks)
      or clashes(preview_file, [file])
      or (not options.force and (is_taken(file.path()) or is_taken(preview_file.path())))
      or png.decode failed _
      or marks.positions failed _
      or inks.apply failed _
      or gray.apply failed _
      or search.best_file failed _
  }

  check_outputs([source].list() + options.masks, [file, preview_file])
  prove are_apart(file.path(), source.path()) and are_apart(preview_file.path(), source.path())
  prove every mask in options.masks {
    are_apart(file.path(), mask.path()) and are_apart(preview_file.path(), mask.path())
  }

  check_folders([file, preview_file])
  if not options.force { check_vacant([file, preview_file]) }

  request = to_send(read_request(source, options), options)
  prove is_no_input(file.path()) and is_no_input(preview_file.path())

  best = search.best_file(request, options.rounds) catch over {
    needer = who_needs(not request.marked.is_empty(), not request.inked.is_empty())
    fail Refusal { message: "{needer} {over.needed} bytes, and the budget is {request.budget}" }
  }

  drawn = preview_png(best.sketch())
  prove sketch_file.decode(best.file) returns sketch and is_preview(drawn, sketch)

  if not options.force { check_vacant([file, preview_file]) }
  prove is_no_input(file.path())
  prove is_no_input(preview_file.path())
  save_with_preview(file, best.file, preview_file, drawn)
  if not is_stdout(file) and not is_stdout(preview_file) {
    Console.print(summary(request, options, best))
  }
}

table who_needs(is_marked: Bool, is_inked: Bool) -> Str {
  false | false => "a file needs"
  true  | false => "the essential pixels need"
  false | true  => "the inked pixels need"
  true  | true  => "the essential and inked pixels need"
}

fn is_stdout(output: cli.File) -> Bool { io.is_same_file(output.path(), stdout_path()) }

// Whether this picture was read from this file.
spec fn was_read(picture: Picture, file: cli.File) -> Bool {
  any io.read(path, _) returned contents {
    path == file.path() and png.decode(contents) returns decoded and decoded == picture
  }
}

// Whether the request has just the pixels that the options' areas and these masks mark.
spec fn has_marks(request: Request, options: Encode, masks: [Picture]) -> Bool {
  (width, height) = (request.original.width, request.original.height)
  request.marked == marks.essential_positions(options.essential, masks, width, width * height)
}

fn read_request(source: cli.File, options: Encode) -> Request {
  claim every io.read(path, _) returned _ {
    path == source.path() or any mask in options.masks { path == mask.path() }
  }

  claim if succeeds {
    was_read(result.original, source) and result.budget == options.budget
  }

  claim if succeeds {
    any read_pictures(files) returned masks {
      files == options.masks and has_marks(result, options, masks)
    }
  }

  claim if succeeds {
    inks.is_inked_right(result.inked, result.original, options.inks, result.marked)
  }

  original = read_picture(source)
  masks = read_pictures(options.masks)
  marked = marks.positions(original, options.essential, masks) catch problem {
    fail Refusal { message: problem.message(options.masks.map(mask => "{mask}")) }
  }

  inked = inks.apply(original, options.inks, marked) catch absent {
    fail Refusal { message: absent.message() }
  }

  Request { original, budget: options.budget, marked, inked }
}

// Whether `sent` is what was asked for, in gray if the options say so, and otherwise untouched.
spec fn is_to_send(sent: Request, asked: Request, options: Encode) -> Bool {
  if options.gray { gray.is_in_gray(sent, asked) } else { sent == asked }
}

fn to_send(take request: Request, options: Encode) -> Request {
  claim if succeeds { is_to_send(result, old request, options) }
  claim if not options.gray { succeeds }

  if not options.gray { return request }
  gray.apply(request) catch clash { fail Refusal { message: clash.message() } }
}

fn read_pictures(files: [cli.File]) -> List<Picture> {
  claim every io.read(path, _) returned _ {
    any file in files { path == file.path() }
  }

  claim if succeeds {
    result.size == files.size and every index, file in files { was_read(result[index], file) }
  }

  files.map(file => read_picture(file))
}

fn read_picture(source: cli.File) -> Picture {
  claim every io.read(path, _) returned _ { path == source.path() }
  claim if succeeds { was_read(result, source) }

  contents = io.read(source.path())
  png.decode(contents) catch problem { fail Refusal { message: "{source}: {problem.message}" } }
}

fn summary(request: Request, options: Encode, best: judge.Best) -> Text {
  sketch = best.sketch()
  mean_error = F64(best.error) / F64(request.original.samples.size)
  inked = if options.inks.is_empty() { "" } else { "{sketch.inked.pixel_count()} inked, " }
  "{best.file.size} of {request.budget} bytes: {sketch.kept_count().with_noun("pixel")} kept in "
    + "{sketch.palette.size.with_noun("color")}, {sketch.essentials.pixel_count()} essential, "
    + "{inked}error {mean_error.sqrt().to_fixed(2)}"
}

fn decode(file: cli.File, out: cli.File, options: Decode) {
  claim before io.save(path, _, _) { overwrites_nothing(path) }

  // Only --force replaces a file, and nobody waits for an input to be told so.
  claim before io.save(path, _, _) { options.force or is_still_vacant(path) }
  claim before io.read(_, _) {
    options.force
      or (is_vacant(out.path()) and if options.preview is some(wanted) { is_vacant(wanted.path()) })
  }

  // Nothing is saved but the picture that the judge measured, and the same preview as `encode`'s.
  claim before io.save(path, bytes, _) {
    any io.read(from, _) returned contents {
      from == file.path()
        and sketch_file.is_sealed(contents)
        and sketch_file.decode(contents) returns sketch
        and ((path == out.path() and bytes == png.encode(judge.restored_from(contents)))
          or (options.preview is some(wanted)
            and path == wanted.path()
            and (bytes.is_empty() or is_preview(bytes, sketch))))
    }
  }

  // It doesn't succeed with an output left unsaved.
  claim if succeeds {
    io.save(out.path()) returned _
      and if options.preview is some(wanted) { ends_with_preview(wanted) }
  }

  // It has no other reasons to refuse than these.
  claim if fails Refusal(_) {
    clashes(out, [file])
      or (options.preview is some(wanted) and (clashes(wanted, [file]) or clashes(wanted, [out])))
      or (not options.force
        and (is_taken(out.path()) or (options.preview is some(wanted) and is_taken(wanted.path()))))
      or any io.read(_, _) returned contents { sketch_file.decode(contents) fails _ }
  }

  outputs = with_option(out, options.preview)
  check_outputs([file], outputs)
  check_folders(outputs)
  if not options.force { check_vacant(outputs) }

  contents = io.read(file.path())
  sketch = sketch_file.decode(contents) catch problem {
    fail Refusal { message: "{file}: {problem.message}" }
  }

  restored = png.encode(sketch.restore())
  if not options.force { check_vacant(outputs) }
  match options.preview {
    some(wanted) => save_with_preview(out, restored, wanted, preview_png(sketch))
    none => io.save(out.path(), restored)
  }
}

// Two files can't be replaced in one step, so the preview is emptied first. Then wherever a run
// stops, it leaves no preview beside a file that it doesn't show.
fn save_with_preview(out: cli.File, contents: [u8], preview_file: cli.File, drawn: [u8]) {
  claim before io.save(_, bytes, _) {
    bytes.is_empty() or io.save(preview_file.path(), []) returned _
  }

  io.save(preview_file.path(), [])
  prove every io.save(_, bytes, _) returned _ { bytes.is_empty() }

  io.save(out.path(), contents)
  check_output(preview_file, [out])
  io.save(preview_file.path(), drawn)
}

spec fn is_preview(bytes: [u8], sketch: Sketch) -> Bool {
  bytes == png.encode(preview.draw(sketch))
}

// Whether the last save put a preview in this file, and didn't just empty it.
spec fn ends_with_preview(file: cli.File) -> Bool {
  any preview_png(_) returned drawn {
    last io.save(path, bytes, _) returned _ and path == file.path() and bytes == drawn
  }
}

fn preview_png(sketch: Sketch) -> List<u8> { png.encode(preview.draw(sketch)) }

fn with_option(operand: cli.File, option: cli.File?) -> List<cli.File> {
  if option is some(named) { [operand, named] } else { [operand] }
}

// Refuses an output that would replace an input or another output.
//
// Two names for a file that isn't there yet may look different, as when one is a link to the other.
// So the preview's name is checked again, once the other output has been saved.
fn check_outputs(inputs: [cli.File], outputs: [cli.File]) {
  claim if succeeds {
    every index, output in outputs {
      is_apart_from(output, inputs) and is_apart_from(output, outputs[..index])
    }
  }

  claim if fails Refusal(_) {
    any index, output in outputs { clashes(output, inputs) or clashes(output, outputs[..index]) }
  }

  for index, output in outputs {
    check_output(output, inputs)
    check_output(output, outputs[..index])
  }
}

fn check_output(output: cli.File, others: [cli.File]) {
  claim if succeeds { is_apart_from(output, others) }
  claim if fails Refusal(_) { clashes(output, others) }

  for other in others {
    // Only `is_within` can compare files that don't exist yet.
    if io.is_same_file(output.path(), other.path()) or io.is_within(output.path(), other.path()) {
      fail Refusal { message: "writing {output} would overwrite {other}" }
    }
  }
}

spec fn is_apart_from(output: cli.File, others: [cli.File]) -> Bool {
  every other in others { are_apart(output.path(), other.path()) }
}

// Whether the system has said that this output is one of the others, or is inside it.
spec fn clashes(output: cli.File, others: [cli.File]) -> Bool {
  any other in others {
    io.is_same_file(output.path(), other.path()) returned true
      or io.is_within(output.path(), other.path()) returned true
  }
}

// Fails as a save would, if an output is a folder or has none to go in. The save itself would find
// out only after another output had been changed.
fn check_folders(outputs: [cli.File]) {
  for output in outputs {
    path = output.path()
    if io.stat(path) is some(stat) {
      if stat.kind is :folder { fail io.error(path, :is_folder) }
      continue
    }

    target = file_details.resolve_link(path)
    if target.display().ends_with("/") { fail io.error(path, :missing) }

    // The limits in package.stet allow this for a file that's named, but not a `stat` of its
    // folder.
    if FileInfo.open_parent(target, :read) is :failed(reason) { fail io.error(path, reason) }
  }
}

// Refuses outputs that have bytes to lose, and names them all. A command asks before it starts, and
// again before it saves, since a file may have turned up in between.
fn check_vacant(outputs: [cli.File]) {
  claim if succeeds {
    every output in outputs { is_vacant(output.path()) }
  }

  claim if fails Refusal(_) {
    any output in outputs { is_taken(output.path()) }
  }

  var taken = List<Text>()
  for output in outputs {
    if io.stat(output.path()) is some(stat) and stat.kind is :file and stat.size > 0 {
      taken.push("{output}")
    }
  }

  if not taken.is_empty() {
    fail Refusal { message: "{taken.join(" and ")} would be replaced, which needs --force" }
  }
}

spec fn is_taken(path: Path) -> Bool {
  any io.stat(asked) returned found { asked == path and has_bytes(found) }
}

fn run(command: Command) {
  // Each operand is used as what the command line says that it is.
  claim if succeeds {
    match command {
      :encode(source, file, shown, options) => encode(source, file, shown, options) returned _
      :decode(file, out, options) => decode(file, out, options) returned _
    }
  }

  match command {
    :encode(source, file, preview_file, options) => encode(source, file, preview_file, options)
    :decode(file, out, options) => decode(file, out, options)
  }
}

fn main() -> u8 {
  // Once the command line has been read, an exit code of 0 means that its command succeeded.
  claim after cli.read<Command>(_, _, _, _, _) returned command {
    result != 0 or run(command) returned _
  }

  command = cli.read<Command>("sparsepix", reject_repeats: true) catch e { return cli.report(e) }
  run(command) catch e {
    return match e {
      Refusal(refusal) => io.report(1, "sparsepix: {system.unquoted_line(refusal.message)}")
      io.Error(reason) => io.report(2, "sparsepix: {reason}")
    }
  }

  0
}
