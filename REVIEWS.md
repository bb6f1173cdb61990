# Reviews

## 2027-01-09, at 1021127

Two bugs, both in how good the picture is. Nothing broke any of the nine rules in NOTES.md.

### Bugs

Each picture is a white 1600 × 1200 PNG with level lines one pixel thick, and is run as `encode PICTURE FILE PREVIEW`, with the default budget of 2,000 unless another is given. Ranges include both ends.

**1. Short colored lines come back black, with bytes to spare.**
- **Input.** A black line at y = 300, x = 100 to 699, and a key of three lines at x = 400 to 439: ff0000 at y = 101, 00a000 at y = 151 and 0000ff at y = 201.
- **Right answer.** A red, a green and a blue line. The picture has five colors and 720 pixels that aren't white, and README.md gives a sharp line a little over a byte a pixel. None of the limits that it lists applies, and in a key the color is the meaning.
- **What it did.** `1441 of 2000 bytes: 3,344 pixels kept in 3 colors, 0 essential, error 0.85`. The green and the blue lines are sharp, and both are 00090f, so they look like the black one. `--budget 4000` gives the same colors, in 1,469 bytes. The small error gives no warning, though the preview does show it.
- **Also.** With the black line and just one ff0000 line, at y = 251, x = 400 to 419, the red one comes back as 080000, even with `--budget 20000` or `--rounds 40`. At y = 200 it comes back red. With `--gray` it's 020202 and not 4c4c4c, so the preview shows two lines as alike that the photocopier would tell apart.

**2. A short black line stays blurred, whatever the budget, though a longer one is sharp.**
- **Input.** One black line at y = 300, x = 300 to 399.
- **Right answer.** A sharp line, but for a pixel or two, as "Thin lines and spare bytes" in README.md says. The picture is under 2048 × 2048, the budget has 20 bytes for each pixel of the line, and it's neither a checkerboard nor a lone dot.
- **What it did.** `251 of 2000 bytes: 218 pixels kept in 2 colors, 0 essential, error 1.07`. The line is 555555, between two rows of aaaaaa. `--budget 20000` and `--rounds 100` each print the same size and error. Lengths of 50 and 150 are as blurred, while 200 and 300 are sharp, in under 1,000 bytes.

`--ink` gets around both, as tried on the lone red line and on the short black one.

### For the owner to decide

These are at or near a gap that README.md or NOTES.md names. Each was tried, and could hurt a user.
- **`--gray` refuses essential pixels and inks that have color.** So README.md's own `--essential 184,86,32,6` and `--ink 14141e` are refused with it, and a colored label can't be marked without a gray copy from another program. This is the first open question in NOTES.md.
- **`--gray --ink 000000,128` turns a navy line (000078) black,** since it takes every dark pixel.
- **Dots and dashes are lost or discolored, with bytes to spare.** On a white 800 × 600 page, a dashed line one pixel thick (3 on and 3 off, y = 300, x from 50 to 748) loses 79 of its 351 pixels, in 812 of 20,000 bytes. Dots of 3 × 3 in ff0000, 00a000 and 0000ff, at 100,100 and 200,200 and 300,300, all come back as 553555, in 451 of 2,000 bytes. The dots may be bug 1 again.
- **Over 2048 × 2048, a thin line fades.** A black one 600 long on 2400 × 1800 comes back as b6b6b6, in 857 of 2,000 bytes.
- **A larger budget can give a worse picture.** The gray volcano's error is 4.80 in 960 bytes and 5.27 in 980. Only more rounds are promised to be no worse.
- **Two runs at once can both succeed without `--force`,** and then only one's outputs are left. That happened in one try of six.
- **With `--force`, a failed save loses the old preview,** which is left empty (tried with `/dev/full` as FILE).
- **White paint in a mask that has other paint marks nothing,** with no warning but the summary's count.
- **A PNG whose camera note says to turn it is sent unturned.**
- **A forged file of 16 bytes** took 4 seconds and 660 MB to refuse.

### What was tried, and held
- About 13,000 random runs, checked by a separate script: sides from 1 to 8192, budgets from 15 up, and areas, masks, up to eight inks and `--gray` in combination. It checked the budget, both previews, the exact and gray pixels, the printed error and counts, each refusal, and that the budget which a refusal names is enough. None panicked.
- The chapter in color and in gray, 8192 × 8192 with `--gray`, an ink and an area, and flags, grids, stripes, checkerboards and scattered dots. The slowest was a flag of three stripes at 2048 × 2048, which took 83 seconds in 10,000 bytes. This machine took about three times as long as README.md says on the chapter.
- 900 damaged files, which were all refused, and 900 forged ones, of which none caused a panic.
- Links, hard links, a loop of links, odd and long names, devices, outputs that are inputs or standard output, `encode` piped into `decode`, files cut short or doubled, and odd values of the options.

## 2027-01-09, a second look, at 4928275

One more bug, also in how good the picture is. Nothing broke any of the nine rules in NOTES.md. The code is the same as in the review above, so its two bugs stand.

### Bug

**Marking an area as essential can draw a false line beside it, and make the rest of the picture worse.** It's worst if the area touches the left edge.
- **Input.** A white 800 × 600 PNG with 15 black bars at x = 600 to 799, each 20 high, whose tops are at y = 0, 40 and so on to 560. Run `encode PICTURE FILE PREVIEW --budget 1000 --essential 0,100,300,400`. The area is all white, and 300 pixels from the nearest bar.
- **Right answer.** White paper around the area, as there is without the mark. NOTES.md says that essential pixels "need no kept pixels", and are laid on top "so that a label has no halo". Marking `1,100,299,400`, which is just one column less, leaves the paper white, with an error of 22.25.
- **What it did.** `1000 of 1000 bytes: 3,812 pixels kept in 4 colors, 120000 essential, error 27.11`. A gray line runs under the whole area, where the original is blank: 150,500 is b6b6b6, and it fades out over four rows. There are smudges down the area's right side too, and the preview shows kept pixels along both. A mask of the same area and `--rounds 100` each give the same error and line. In the default 2,000 bytes the smudges are fainter, but the error is 22.37, against 13.52 with one column less.
- **Also, in color.** With one 0000ff block at x = 600 to 799, top to bottom, in place of the bars, `--budget 200 --essential 0,200,200,200` draws a blue line on the blank paper: 126,400 is 9090ff. With `1,200,199,200` there's none. Labels at the left of a photograph and of a graph got such lines too, in 1,000 and in 2,000 bytes.
- **Also, in the middle of the page.** Draw ten black bars at x = 50 to 299, each 10 high, whose tops are at y = 120, 160 and so on to 480. Marking the blank area that they touch, `300,100,400,400`, gives an error of 18.26 in 2,000 bytes. It's 12.18 for `301,100,399,400`, and 12.25 with no mark. In 1,000 bytes, there are also smudges on the area's far side: 700,448 is e2e2e2.

### For the owner to decide

- **A PNG with spare bytes after its compressed pixels is refused as "damaged or incomplete".** Add four zero bytes to the end of the IDAT chunk of samples/volcano.png, and correct its length and checksum. libpng (with a warning), Go and Java all read the same pixels as before. README.md says that PNGs are read as the standard says. As I recall, its third edition tells decoders to ignore such bytes, but there was no copy here to check. None of the real PNGs that I tried was refused for this.
- **A large essential area takes about ten times as long, even if it's blank.** A white 4000 × 3000 page with one disk took 8 seconds, and 75 with its blank lower half marked. At 8192 × 8192, marking a blank 4000 × 2000 took it from 9 seconds to 96. README.md says only that marked pixels add to the time. This machine is slower than the one that README.md's times come from.
- **Essential pixels can be invisible in the preview's right half,** since the backdrop is chosen without regard to them. A marked 808080 box, on a white page with a black disk, was drawn on a backdrop of 808080.

### What was tried, and held
- Over 4,000 PNGs that other programs wrote, including Go's copy of PngSuite, each marked whole and compared with Go's reader. The one that only Go accepted is its own sample of an invalid palette. Also 90 made with every zlib strategy, odd flushes, empty and one-byte IDAT chunks, animation chunks, or a second PNG on the end.
- 36 real screenshots, charts and diagrams of up to 3024 × 1608, in the default budget. Each took under 6 seconds.
- About 2,800 runs on real pictures, with areas, inks or `--gray`, at 0, 3 and 25 rounds. A separate script checked the budget, the preview's left half, the essential pixels, the printed error, and that more rounds were never worse.
- The same file and preview on one, three and four cores, and under valgrind, which has no AVX-512.
- Budgets of up to a million bytes on the volcano, and 100,000 on a photograph, which took 99 seconds. Budgets and areas of up to 2⁶⁴, on a small picture. Color bars and spectra from 8192 × 1 to 6 × 3000.
- Closed standard streams, a limit on file size, and `-` as a name. `--force` keeps a file's permissions.
