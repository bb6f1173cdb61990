// These tests run the real main on a simulated machine. They're grouped by subject.
import server/scenarios {
  CommandResult, check_all_or_nothing, main_host, read_file_bytes, run_command, write_file,
}
import ./lattice { Lattice }
import ./picture { Picture }
import ./picture_samples { landscape }
import ./sketch { Sketch }

fn with_tool(scene: fn()) { scenarios.run(main, autostart: false, scene) }

fn saved(name: Str) -> List<u8> { read_file_bytes(name) else panic("{name} wasn't written") }

// Runs a command that mustn't make, change or remove any file.
fn run_without_writing(command: Str) -> CommandResult {
  before = main_host().edit_disk(disk => disk.files)
  run = run_command(command)
  expect main_host().edit_disk(disk => disk.files) == before
  run
}

fn expect_refusal(command: Str, message: Str) {
  expect run_without_writing(command)
    == CommandResult { exit_code: 1, stderr: "sparsepix: {message}\n" }
}

// The exit code is 2 for a wrong command line, or a file that can't be read or written.
fn expect_mistake(command: Str, culprit: Str) {
  run = run_without_writing(command)
  expect run.exit_code == 2 and run.stderr.contains(culprit)
}

fn ramp_file() -> List<u8> {
  sketch_file.encode(Sketch {
    lattice: Lattice { width: 3, height: 1, spacing: 1 },
    palette: [[0, 0, 0], [200, 100, 50]],
    kept: [0, none, 1],
  })
}

// A file of a brick-red page, 400 x 298, whose bytes happen to be text.
fn brick_file() -> List<u8> {
  colors = "a brick page, whose unused colors make it text. ".repeat(4).trim_suffix("xt. ").bytes
  concat(["SP\u{1}\u{c7d40}A~kkg", colors, "hlh\u{f4},d$0"])
}

// Writes that page as half.png, and its preview as two.png, whose right half is gray.
fn write_brick_and_preview() {
  write_file("brick.spx", brick_file())
  expect run_command("decode brick.spx half.png --preview two.png") == CommandResult {}
}

// ---- Sending and restoring a picture ----

test "decode writes the picture and the preview" with scenarios {
  with_tool(() => {
    write_file("ramp.spx", ramp_file())
    expect run_command("decode ramp.spx out.png --preview preview.png") == CommandResult {}
    expect png.decode(saved("out.png"))
      == Picture { width: 3, height: 1, samples: [0, 0, 0, 100, 50, 25, 200, 100, 50] }
    expect png.decode(saved("preview.png")).row(0)[9..] == [0, 0, 0, 184, 188, 200, 200, 100, 50]
  })
}

test "a picture of one color comes back exactly, with the same preview" with scenarios {
  with_tool(() => {
    original = Picture.filled(5, 4, [10, 120, 230])
    write_file("sky.png", png.encode(original))
    expect run_command("encode sky.png sky.spx preview.png --budget 30").stdout
      == "17 of 30 bytes: 0 pixels kept in 1 color, 0 essential, error 0.00\n"
    expect run_command("decode sky.spx out.png --preview again.png") == CommandResult {}
    expect png.decode(saved("out.png")) == original and saved("again.png") == saved("preview.png")
  })
}

test "a tracing is exact, and the same in any rounds and any budget that it fits" with scenarios {
  set_time_limit(120s)
  with_tool(() => {
    write_brick_and_preview()
    expect run_command("encode two.png f.spx p.png").stdout
      == "107 of 2000 bytes: 596 pixels kept in 2 colors, 0 essential, error 0.00\n"
    expect run_command("encode two.png g.spx q.png --budget 107 --rounds 0").stdout
      == "107 of 107 bytes: 596 pixels kept in 2 colors, 0 essential, error 0.00\n"
    expect saved("f.spx") == saved("g.spx")
    expect run_command("decode f.spx out.png") == CommandResult {}
    expect saved("out.png") == saved("two.png")
  })
}

test "decode refuses a changed byte, and a later version" with scenarios {
  with_tool(() => {
    var torn = brick_file(), later = brick_file()
    (torn[14], later[2]) = ('t', 4)
    write_file("torn.spx", torn)
    write_file("later.spx", later)
    expect_refusal("decode torn.spx out.png", "torn.spx: the file is damaged or incomplete")
    expect_refusal(
      "decode later.spx out.png",
      "later.spx: it isn't a file that this version of sparsepix can decode",
    )
  })
}

test "decode refuses what it can't read" with scenarios {
  with_tool(() => {
    write_file("short.spx", ramp_file()[..12])
    write_file("words.txt", "hello")
    expect_refusal("decode short.spx out.png", "short.spx: the file is damaged or incomplete")
    expect_refusal(
      "decode words.txt out.png",
      "words.txt: it isn't a file that this version of sparsepix can decode",
    )
    expect run_without_writing("decode missing out.png")
      == CommandResult { exit_code: 2, stderr: "sparsepix: \"missing\": no such file or folder\n" }
  })
}

test "encode refuses what it can't read or fit" with scenarios {
  with_tool(() => {
    write_file("sky.png", png.encode(Picture.filled(5, 4, [10, 120, 230])))
    write_file("words.txt", "hello")
    expect_refusal(
      "encode sky.png out.spx preview.png --budget 16",
      "a file needs 17 bytes, and the budget is 16",
    )
    expect_refusal("encode words.txt out.spx preview.png", "words.txt: it isn't a PNG picture")
    expect_mistake("encode sky.png out.spx preview.png --budget -1", "--budget")
  })
}

test "an option that takes one value is refused if it's given two" with scenarios {
  with_tool(() => {
    write_file("in.png", png.encode(landscape(4, 3)))
    write_file("ramp.spx", ramp_file())
    expect_mistake("encode in.png out preview.png --budget 20 --budget 50", "--budget")
    expect_mistake("encode in.png out preview.png --rounds 1 --rounds 0", "--rounds")
    expect_mistake("decode ramp.spx out --preview one.png --preview two.png", "--preview")
  })
}

// ---- Outputs that would replace something, or have nowhere to go ----

test "no output may be an input or the other output, even with --force" with scenarios {
  with_tool(() => {
    write_file("in.png", png.encode(landscape(4, 3)))
    write_file("ramp.spx", ramp_file())

    // The clash is what's reported, even if the masks are blank or of another size.
    mask = each(landscape(4, 3), Picture.filled(4, 3, picture.white), landscape(3, 4))
    for name in ["label.png", "arrow.png"] { write_file(name, png.encode(mask)) }

    (here, force) = (each("", "./"), each("", " --force"))
    masks = "--mask label.png --mask arrow.png"
    var clashes: List<(Text, Text)> = [
      ("encode in.png out.spx {here}out.spx", "out.spx"),
      ("encode in.png out.spx {here}in.png", "in.png"),
      ("decode ramp.spx {here}ramp.spx", "ramp.spx"),
      ("decode ramp.spx out.png --preview {here}out.png", "out.png"),
    ]

    for input in ["in.png", "label.png", "arrow.png"] {
      clashes.push(("encode in.png {here}{input} preview.png {masks}", input))
      clashes.push(("encode in.png out.spx {here}{input} {masks}", input))
    }

    for (command, name) in clashes {
      expect_refusal("{command}{force}", "writing {here}{name} would overwrite {name}")
    }
  })
}

test "an original that's named as an output by mistake is left as it was" with scenarios {
  with_tool(() => {
    original = png.encode(landscape(4, 3))
    for name in ["a.png", "b.png", "c.png"] { write_file(name, original) }
    write_file("lesson.spx", ramp_file())

    run = run_without_writing(each("encode a.png b.png c.png", "decode lesson.spx b.png"))
    expect run.exit_code == 1 and run.stderr.contains("b.png") and run.stderr.contains("--force")
  })
}

test "decode needs --force once its output has bytes" with scenarios {
  with_tool(() => {
    write_file("page.spx", ramp_file())
    write_file("page.png", "")
    expect run_command("decode page.spx page.png") == CommandResult {}
    expect_refusal("decode page.spx page.png", "page.png would be replaced, which needs --force")
    expect run_command("decode page.spx page.png --force") == CommandResult {}
  })
}

test "the refusal names every file that --force would replace, and reads none" with scenarios {
  with_tool(() => {
    for name in ["a.png", "b.png", "c.png"] { write_file(name, "not a picture") }
    expect_refusal(
      "encode a.png b.png c.png",
      "b.png and c.png would be replaced, which needs --force",
    )
  })
}

test "a mistyped folder stops the run before the preview is made or emptied" with scenarios {
  with_tool(() => {
    write_file("in.png", png.encode(landscape(4, 3)))
    write_file("older.png", "an older preview")
    (shown, force) = (each("older.png", "new.png"), each(" --force", ""))
    expect_mistake("encode in.png nodir/out.spx {shown}{force}", "nodir")
  })
}

// ---- Runs that fail or are stopped while they save ----

// Whether the teacher has a preview that isn't what the pupils would get from the file beside it.
fn has_wrong_preview() -> Bool {
  shown = png.decode(saved("preview.png")) catch _ { return false }
  shown != preview.draw(sketch_file.decode(saved("out.spx")))
}

fn write_older_lesson() {
  write_file("out.spx", ramp_file())
  write_file("preview.png", png.encode(preview.draw(sketch_file.decode(ramp_file()))))
}

test "whatever fails, a picture is written whole or not at all" with scenarios {
  with_tool(() => {
    write_file("ramp.spx", ramp_file())
    write_file("out.png", "an older picture")
    check_all_or_nothing("decode ramp.spx out.png --force")
  })
}

test "a file that can't be saved leaves no preview of itself beside an older one" with scenarios {
  with_tool(() => {
    write_older_lesson()
    write_file("in.png", png.encode(Picture.filled(5, 4, [10, 120, 230])))
    expect run_command("encode in.png missing/out.spx preview.png --force").exit_code == 2
    expect saved("out.spx") == ramp_file() and not has_wrong_preview()
  })
}

test "whatever fails, a preview is never left beside another picture's file" with scenarios {
  with_tool(() => {
    write_older_lesson()
    write_file("in.png", png.encode(Picture.filled(5, 4, [10, 120, 230])))
    var exit_code = 1
    simulate(() => {
      exit_code = run_command("encode in.png out.spx preview.png --force").exit_code
    })

    expect not has_wrong_preview()
    if exit_code == 0 { expect png.decode(saved("preview.png")).width == 10 }
  })
}

test "whatever fails, a preview is never left beside another decoded picture" with scenarios {
  with_tool(() => {
    write_file("ramp.spx", ramp_file())
    write_file("out.png", png.encode(Picture.filled(1, 1, [9, 9, 9])))
    write_file("preview.png", png.encode(Picture.filled(2, 1, [9, 9, 9])))
    simulate(() => {
      _ = run_command("decode ramp.spx out.png --preview preview.png --force")
    })

    restored = png.decode(saved("out.png"))
    shown = png.decode(saved("preview.png")) catch _ { return }
    expect shown.row(0).starts_with(restored.row(0))
  })
}

// ---- Essential pixels ----

test "essential pixels keep their exact colors, or the request is refused" with scenarios {
  with_tool(() => {
    var original = landscape(12, 9), mask = Picture.filled(12, 9, picture.white)
    marked = [0, 14, 15, 26, 27, 107]
    for position in marked {
      original.paint(position, [u8(position), 1, u8(255 - position)])
    }

    mask.paint(107, [255, 0, 0])
    write_file("in.png", png.encode(original))
    write_file("mask.png", png.encode(mask))

    command = "encode in.png out.spx preview.png --rounds 1 --essential 0,0 --essential 2,1,2,2"
    expect_refusal(
      "{command} --mask mask.png --budget 36",
      "the essential pixels need 37 bytes, and the budget is 36",
    )

    for budget in [37, 60] {
      expect run_command("{command} --mask mask.png --budget {budget} --force").exit_code == 0
      expect run_command("decode out.spx out.png --preview again.png --force") == CommandResult {}
      expect saved("out.spx").size <= budget and saved("again.png") == saved("preview.png")
      restored = png.decode(saved("out.png"))
      for position in marked { expect restored.color(position) == original.color(position) }
    }
  })
}

test "however the marks are given, each one is kept" with scenarios {
  with_tool(() => {
    original = Picture {
      width: 4,
      height: 3,
      samples: List.filled_by(36, i => u8.wrap(i * i * 37)),
    }

    write_file("in.png", png.encode(original))
    var command = "encode in.png out.spx preview.png --rounds 0 --budget 50"
    for at in [11, 0, 6, 0] {
      var mask = Picture.filled(4, 3, picture.white)
      mask.paint(at, [0, 0, 0])
      write_file("{at}.png", png.encode(mask))
      command.add(each(" --essential {at % 4},{at / 4}", " --mask {at}.png"))
    }

    expect run_command(command).exit_code == 0
    expect sketch_file.decode(saved("out.spx")).essentials
      == Request { original, budget: 50, marked: [0, 6, 11] }.essentials()
  })
}

test "a second mask doesn't take the first one's place" with scenarios {
  with_tool(() => {
    var label = Picture.filled(4, 3, picture.white)
    var arrow = label
    label.paint(5, [0, 0, 0])
    arrow.paint(6, [0, 0, 0])
    write_file("in.png", png.encode(landscape(4, 3)))
    write_file("label.png", png.encode(label))
    write_file("arrow.png", png.encode(arrow))
    masks = "--mask label.png --mask arrow.png"
    expect run_command("encode in.png out.spx preview.png {masks}").stdout.contains(" 2 essential")
  })
}

test "marks that don't fit the picture are refused" with scenarios {
  with_tool(() => {
    write_file("in.png", png.encode(landscape(4, 3)))
    write_file("mask.png", png.encode(landscape(3, 4)))
    expect_refusal(
      "encode in.png out.spx preview.png --essential 4,0",
      "the essential area 4,0,1,1 isn't all inside the picture",
    )
    expect_refusal(
      "encode in.png out.spx preview.png --mask mask.png",
      "the mask isn't the same size as the picture",
    )
    expect_mistake("encode in.png out.spx preview.png --essential 1,2,3", "--essential")
  })
}

test "an area that's one pixel over the edge is refused, and so is a narrower mask" with scenarios {
  with_tool(() => {
    write_brick_and_preview()
    command = "encode two.png h.spx r.png"
    expect_refusal(
      "{command} --essential 799,297,2,1",
      "the essential area 799,297,2,1 isn't all inside the picture",
    )
    expect_refusal("{command} --mask half.png", "the mask isn't the same size as the picture")
  })
}

test "a mask that marks nothing is refused by name, whatever else is marked" with scenarios {
  with_tool(() => {
    var label = Picture.filled(4, 3, picture.white)
    write_file("blank.png", png.encode(label))
    label.paint(11, [255, 255, 254])
    write_file("label.png", png.encode(label))
    write_file("in.png", png.encode(landscape(4, 3)))

    before = each("", " --essential 0,0", " --mask label.png")
    after = each("", " --mask label.png")
    expect_refusal(
      "encode in.png out.spx preview.png{before} --mask blank.png{after}",
      "the mask blank.png marks no pixel, since white and clear don't count as marks",
    )
  })
}

// These marks leave only gray on a picture of two halves.
const nearly_all = "--essential 0,0,400,298 --essential 400,0,400,290"

// The left half is one color, and the right half is gray.
fn two_halves(left: picture.Color) -> Picture {
  gray: picture.Color = [128; 3]
  Picture { width: 800, height: 298, samples: (left.repeat(400) + gray.repeat(400)).repeat(298) }
}

test "marks that leave one color need no kept pixels, and don't discolor it" with scenarios {
  set_time_limit(120s)
  with_tool(() => {
    original = two_halves([0xca, 0x4a, 0x4c])
    write_file("two.png", png.encode(original))
    expect_refusal(
      "encode two.png g.spx q.png {nearly_all} --budget 62",
      "the essential pixels need 63 bytes, and the budget is 62",
    )
    expect run_command("encode two.png g.spx q.png {nearly_all} --budget 63").stdout
      == "63 of 63 bytes: 0 pixels kept in 1 color, 235200 essential, error 0.00\n"
    expect run_command("encode two.png f.spx p.png {nearly_all}").stdout
      == "63 of 2000 bytes: 0 pixels kept in 1 color, 235200 essential, error 0.00\n"
    expect run_command("decode g.spx out.png") == CommandResult {}
    expect png.decode(saved("out.png")) == original
    expect run_command("encode out.png h.spx r.png --essential 0,0,400,298").stdout
      == "46 of 2000 bytes: 0 pixels kept in 1 color, 119200 essential, error 0.00\n"

    write_file("pale.png", png.encode(two_halves(picture.white)))
    expect run_command("encode pale.png i.spx s.png --gray {nearly_all}").stdout
      == "56 of 2000 bytes: 0 pixels kept in 1 color, 235200 essential, error 0.00\n"
  })
}

// ---- Ink ----

fn write_white_page() {
  write_file("page.png", png.encode(Picture.filled(400, 298, picture.white)))
}

test "inked pixels come back in their ink, and essential ones in their own colors" with scenarios {
  with_tool(() => {
    var original = landscape(12, 9)
    for i in 0..9 { original.paint(13 * i, [u8(i), 0, 0]) }
    write_file("in.png", png.encode(original))

    command = "encode in.png out.spx preview.png --rounds 1 --ink 000000,7 --essential 2,2"
    expect_refusal(
      "{command} --budget 28",
      "the essential and inked pixels need 29 bytes, and the budget is 28",
    )

    budget = each(29, 60)
    expect run_command("{command} --budget {budget}").stdout.contains(" 1 essential, 7 inked, ")
    expect run_command("decode out.spx out.png --preview again.png") == CommandResult {}
    expect saved("out.spx").size <= budget and saved("again.png") == saved("preview.png")
    (restored, shown) = (png.decode(saved("out.png")), png.decode(saved("preview.png")))
    for i in 0..8 {
      expected: picture.Color = if i == 2 { [2, 0, 0] } else { [0, 0, 0] }
      expect restored.color(13 * i) == expected and shown.color(25 * i + 12) == expected
    }
  })
}

test "a run that inks no pixel writes what a run with no ink does" with scenarios {
  with_tool(() => {
    write_white_page()
    (marks, inks) = ("--essential 0,0,400,298", "--ink FAFBFE,5 --ink 000000,255")
    expect run_command("encode page.png f.spx p.png {inks} {marks}").stdout
      == "34 of 2000 bytes: 0 pixels kept in 1 color, 119200 essential, 0 inked, error 0.00\n"
    expect run_command("encode page.png bare.spx bare.png {marks}").exit_code == 0
    expect saved("f.spx") == saved("bare.spx") and saved("p.png") == saved("bare.png")
  })
}

test "an ink that takes no pixel, or doesn't fit, is refused" with scenarios {
  with_tool(() => {
    write_white_page()
    command = "encode page.png f.spx p.png"
    nearest = "takes no pixel, since the picture's nearest color is ffffff, at a distance of"
    expect_refusal("{command} --ink FAFBFE,4", "the ink fafbfe,4 {nearest} 5")
    expect_refusal("{command} --ink ffffff --ink 14141e", "the ink 14141e,0 {nearest} 235")
    expect_refusal(
      "{command} --ink fafbfe,5 --budget 12",
      "the inked pixels need 22 bytes, and the budget is 12",
    )
  })
}

test "a malformed, repeated or ninth ink is a wrong command line" with scenarios {
  with_tool(() => {
    write_file("in.png", png.encode(landscape(4, 3)))
    eight = List.filled_by(8, i => "00000{i},255").join(" --ink ")
    wrong = each("ffffff,256", "fff", "ffffff --ink FFFFFF,10", "{eight} --ink 000008,255")
    expect_mistake("encode in.png f.spx p.png --ink {wrong}", "--ink")
    expect run_command("encode in.png f.spx p.png --ink {eight}").stdout.contains(" 12 inked")
  })
}

// ---- Gray ----

fn write_brick_page() {
  write_file("brick.png", png.encode(Picture.filled(400, 298, [0xca, 0x4a, 0x4c])))
}

test "--gray sends a page's gray, and the lost color isn't error" with scenarios {
  with_tool(() => {
    write_brick_page()
    expect run_command("encode brick.png f.spx p.png --gray").stdout
      == "17 of 2000 bytes: 0 pixels kept in 1 color, 0 essential, error 0.00\n"
    expect run_command("decode f.spx out.png --preview again.png") == CommandResult {}
    expect png.decode(saved("out.png")) == Picture.filled(400, 298, [0x71; 3])
    expect saved("again.png") == saved("p.png")

    inked = run_command("encode out.png g.spx q.png --ink 000000")
    expect inked.exit_code == 1 and inked.stderr.contains("717171")
  })
}

test "--gray keeps to the budget, and needs --force like any run" with scenarios {
  with_tool(() => {
    write_brick_page()
    command = "encode brick.png g.spx q.png --gray"
    expect_refusal("{command} --budget 16", "a file needs 17 bytes, and the budget is 16")
    expect run_command("{command} --budget 17").stdout
      == "17 of 17 bytes: 0 pixels kept in 1 color, 0 essential, error 0.00\n"
    expect_refusal(command, "g.spx and q.png would be replaced, which needs --force")
  })
}

test "--gray is only for encode, and takes no value" with scenarios {
  with_tool(() => {
    write_file("ramp.spx", ramp_file())
    write_file("in.png", png.encode(landscape(4, 3)))
    expect_mistake("decode ramp.spx out --gray", "--gray")
    expect_mistake("encode in.png out p.png --gray=50", "--gray")
    expect run_command("encode --help").stdout.contains("--gray")
  })
}

// Red, nearly black, gray and black, above white and a mask that marks just the gray pixel,
// faintly.
fn write_swatches() {
  var original = Picture.filled(4, 2, picture.white), mask = Picture.filled(4, 2, picture.white)
  colors: [picture.Color; 4] = [[255, 0, 0], [20, 20, 30], [90, 90, 90], [0, 0, 0]]
  for position, color in colors { original.paint(position, color) }
  mask.paint(2, [255, 255, 254])
  write_file("in.png", png.encode(original))
  write_file("mask.png", png.encode(mask))
}

test "--gray is refused if it would change an essential pixel or an ink" with scenarios {
  with_tool(() => {
    write_swatches()
    command = "encode in.png f.spx p.png --gray --budget {each(0, 2000)}"
    expect_refusal(
      "{command} --essential 1,0,3,2",
      "--gray can't keep the essential pixel 1,0 exactly, since 14141e isn't gray",
    )
    expect_refusal(
      "{command} --mask in.png --ink fffffe,1",
      "--gray can't keep the essential pixel 0,0 exactly, since ff0000 isn't gray",
    )
    expect_refusal(
      "{command} --ink 000000 --ink 14141e",
      "--gray can't keep the ink 14141e exactly, since it isn't gray",
    )
    expect_refusal(
      "{command} --ink fffffe,1",
      "--gray can't keep the ink fffffe exactly, since it isn't gray",
    )
  })
}

test "--gray names the first essential pixel with color, and passes over gray ones" with scenarios {
  with_tool(() => {
    write_brick_and_preview()
    expect_refusal(
      "encode two.png h.spx r.png --gray --essential 500,0 --essential 399,7,2,2",
      "--gray can't keep the essential pixel 399,7 exactly, since ca4a4c isn't gray",
    )
  })
}

test "with --gray, masks and inks take the pixels that they take without it" with scenarios {
  with_tool(() => {
    write_swatches()
    command = "encode in.png f.spx p.png --gray --budget 60"
    expect run_command("{command} --ink 4c4c4c").stderr.contains("nearest color is 5a5a5a")

    // The red pixel's gray is within this tolerance, but its color isn't. The second ink has color,
    // and loses its one pixel to the first.
    expect run_command("{command} --mask mask.png --ink 000000,128 --ink 000001,1").stdout
      .ends_with(" 1 essential, 2 inked, error 7.42\n")
    expect run_command("decode f.spx out.png") == CommandResult {}
    expect png.decode(saved("out.png")).row(0) == [76, 76, 76, 0, 0, 0, 90, 90, 90, 0, 0, 0]
  })
}
