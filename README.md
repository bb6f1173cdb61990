# sparsepix

Fits a textbook illustration into a kilobyte or two. It keeps a few well-chosen pixels, and restores the rest by letting their colors spread. This preview is of a 400 × 300 picture in 1,499 bytes, with the restored picture on the left and the pixels that carry it on the right:

![A restored volcano, beside the outlines that its kept pixels form](samples/volcano-preview.png)

## Running it

    stet build -o tmp/sparsepix
    tmp/sparsepix encode samples/volcano.png tmp/volcano.spx tmp/preview.png --budget 1500 --essential 184,86,32,6
    tmp/sparsepix decode tmp/volcano.spx tmp/volcano.png

`encode PICTURE FILE PREVIEW` reads a PNG, writes the small file and its preview, and prints the size and the error (the root mean square, in shades from 0 to 255). It doesn't print those if FILE or PREVIEW is `/dev/stdout`.

| Option | Meaning |
|-|-|
| `--budget BYTES` | The most that FILE may take. It's 2000 by default. |
| `--essential X,Y` or `X,Y,W,H` | Keep this pixel or rectangle exactly. 0,0 is the top left. It can be repeated. |
| `--mask PNG` | Keep exactly each pixel that isn't pure white when this picture, which has the same size, is laid on a white page. So white and clear aren't marks, and a mask with nothing else is refused. It can be repeated. |
| `--ink RRGGBB` or `RRGGBB,TOLERANCE` | Draw every pixel of this color, or within the tolerance of it, in exactly this color. It can be given for up to eight colors. See [Ink](#ink). |
| `--gray` | Send the picture in shades of gray. See [Gray](#gray). |
| `--rounds N` | How many more rounds of moves to try after the first few. It's 10 by default. |
| `--force` | Replace outputs that are already there. |

`decode FILE PICTURE` writes the restored PNG, and with `--preview PNG` the preview too. It takes `--force` as well.

Without `--force`, a run is refused if an output leads, directly or by a link, to an ordinary file with any bytes in it. An empty file, a terminal, a device or a pipe on standard output doesn't need it. An output that's an input or another output is refused either way.

The exit code is 1 if a request is refused or a file is damaged, and 2 for a wrong command line or a file that can't be read or written. An output whose folder doesn't exist stops the run before any output is made or changed, even with `--force`. Of the options that take a value, only `--essential`, `--mask` and `--ink` can be given twice. If the essential and inked pixels don't fit, the message says how many bytes they need.

Encoding takes about half a second for each 1,000 bytes on four cores with AVX-512, and under twice that with AVX2. Decoding takes 5 to 35 ms with the preview, or up to a third of a second for a large page with sharp details. A chapter of twelve illustrations, up to 1600 × 1200, takes 11 seconds and at most 67 MB (test/chapter.py). The largest picture, 8192 × 8192, takes 4 seconds and 600 MB to encode in 2,000 bytes, and a tenth of a second to decode. Marked pixels add to that. With the blank half of a 4000 × 3000 page marked, a run takes about 1.5 times as long, and with all of the largest picture marked, the refusal takes 6 seconds and 1.1 GB. Marks can also take longer by leaving too few bytes for a [tracing](#thin-lines-and-small-details), or by covering fine detail.

### Ink

To keep lettering and outlines crisp, name their color in hexadecimal, as in `--ink 14141e`. For smooth-edged black lettering, try `--ink 000000,128`. But beware:
- **That takes every dark pixel,** and not just the letters. A shadow or a dark green field turns black too.
- **Ink can leave too few bytes for the rest,** since it comes first in the budget. Its cost grows with the length of its edges, so a page of text or a speckled photograph takes many.

The tolerance is from 0 to 255, and is 0 by default. A pixel is inked if none of its red, green and blue is further than that from the ink's. The nearest such ink wins, and a tie goes to the one given first. An essential pixel is never inked. An ink with no pixel within its tolerance is refused, and the message gives the picture's nearest color. The summary counts the inked pixels, and its error is still measured against the original.

| Picture (test/ink.py) | Inks | Budget | Error without | Error with | Time with |
|-|-|-|-|-|-|
| Diagram, 400 × 300 | 14141e | 1000 | 25.34 | 5.31 | 1.1 times as long |
| Diagram, 800 × 600 | 14141e | 2000 | 15.74 | 0.00 | a tenth, since the rest is traced |
| Graph, 1000 × 750 | 14141e, d7d7d7 | 2000 | 12.62 | 5.12 | 1.1 times |

A black line 600 pixels long, with a slope of 2 in 3, is exact in 41 bytes. At 8192 × 8192, a run with ink takes 10 to 20 seconds and up to 1.1 GB, and refusing a picture of inked noise takes 1.8 GB.

A file with inked pixels is in version 3, so pupils need this decoder or a later one.

### Gray

For a black-and-white photocopier, `--gray` sends the picture in shades of gray, so the preview's left half shows if two colors come out alike. The right half's backdrop may still have color. A color's gray is (299 × red + 587 × green + 114 × blue) ÷ 1000, to the nearest whole number with a half going up, after transparency is blended with white. The error is measured against the gray picture, and pupils need no new decoder.

Essential and inked pixels still have to be exact, so **`--gray` is refused if an essential pixel isn't gray, or an ink that isn't gray takes a pixel.** Inks take pixels by the colors that they had before. So for lettering in 14141e, name a gray that reaches it, as in `--gray --ink 151515,9`.

The volcano in 1,000 bytes has an error of 4.72, and takes about as long as it does in color. The largest picture takes up to 11 seconds and 600 MB.

### Thin lines and small details

A drawing in flat colors is traced, if that fits the budget: the pixels on both sides of every edge are kept, in their own colors. So a key's lines, dots, dashes and lone pixels all come back within two shades, and nearly always exactly. That takes a fifth of a second at 800 × 600, and 2 to 5 seconds at 2048 × 2048.

| Page | Bytes for one dot near the top | With a level line 600 long too |
|-|-|-|
| 800 × 600 | 186 | 383 |
| 1600 × 1200 | 674 | 871 |
| 2048 × 2048 | 1,447 | 1,643 |

Any other picture is searched. If over 5% of the budget is left and it isn't exact, the search tries finer lattices too, down to every pixel, which can take half a minute. These limits remain, so look at the preview, and keep what matters with `--ink` or `--essential`:
- **The bytes that are left have to be enough.** A sharp detail needs a lattice of every pixel, which takes up to a byte for each 3,000 pixels of the page, however blank. With too few for that, details are blurred though bytes are left: a key that's exact at 2048 × 2048 in 1,636 bytes is blurred in a budget of 1,500, of which it uses 1,009.
- **Over 2048 × 2048** (about 4 million pixels), nothing is traced and no lattice has every pixel, so a thin line stays blurred with bytes to spare.
- **A page with over 256 colors, or whose tracing doesn't fit, is searched,** as when it has a photograph, a gradient or smooth-edged lettering. The search goes by the whole picture's error. It may spend every byte on the rest, and it can lose fine dashes, a checkerboard, a lone dot or a pale line even with bytes to spare. A line that it does keep takes a little over a byte a pixel, and may miss a few.

## How it works

- **Restoring.** Pixels are kept on a lattice. Its other nodes are filled by averaging neighbors, on coarse grids first (`spread`), and the pixels between nodes are blended from them (`lattice`, `sketch`).
- **Inking.** The pixels that the inks take (`inks`) are laid on top as strokes (`layer`), and the search aims for the picture with them and the essential pixels painted over (`background`). Each is coded by its neighbors, and a blank stretch in one step (`ink_code`).
- **Graying.** With `--gray`, the picture is turned gray once the marks and inks have their pixels (`gray`). The search and the file are the same as for any other picture.
- **Tracing.** A drawing in flat colors keeps its edges (`tracing`). If spreading from those would tint the paper, it keeps its shapes' insides too. A tracing that fits is sent with no search.
- **Choosing.** Otherwise the encoder adds pixels where the picture is badly restored (`placing`). Then, in rounds, it tunes the palette (`tuning`), nudges pixels to better places and colors (`moves`), and trades the least useful ones for better ones. It measures each change in a window around it (`draft`, `influence`, `settling`), prices its bits (`pricing`), and measures each batch on the whole picture that its file restores (`standing`). Several lattices and palette sizes compete (`race`, `trial`), and so do finer lattices if bytes are left. The winner's file is checked (`judge`).
- **Writing.** An arithmetic coder stores positions and colors in about 4 to 6 bits a pixel. The format is at the top of src/sketch_file.stet. It has three versions. The third is used only for ink, and the second only for a picture whose colors take longer to settle.

The busy parts are vector code. src/plain has a plain version of the same method, which is easier to read, and which only the tests use.

## How far it can be trusted

The proofs are about runs that finish. None of them says that the program can't panic. They start at the options' values and the PNGs' pixels, and stop at the pixels that are saved. So reading the command line, reading and writing PNGs, and all that's printed, including the summary's numbers, are only tested.

**Proved**
- **The budget.** The file that `encode` saves is never larger than the budget. The summary is never printed into an output.
- **The preview.** `encode` and `decode` draw it from the file's bytes in the same way, so the same file gives the same preview. Its left half is the decoded picture. The dots and the ink on the right are only tested, and so is getting the same pixels on another processor.
- **The error.** The search goes by the exact sum of the squared differences between the decoded picture and the original, or its gray copy with `--gray`. A round of moves is kept only if it lowers that error. A larger `--rounds` never gives a larger error, though a larger `--budget` can.
- **The tracing.** If one is found, for a picture of up to 2048 × 2048, nothing takes its place but an exact file. It's measured on every run, and is sent only if every pixel that isn't inked is within two shades. That one is found for a drawing in flat colors is only tested.
- **The winner.** Unless the picture is traced, or its smallest file is exact, several lattices and palettes each get a short trial. The one with the least error gets the remaining rounds, and the saved file is no worse than its result. If that trial is inexact and leaves over 5% of the budget, a lattice of every pixel was tried too, for a picture of up to 2048 × 2048. That the search finds a good picture, or uses the budget, isn't proved: see the [limits](#thin-lines-and-small-details) above.
- **The marks.** The essential pixels are exactly those that are in an area or aren't white in a mask, and every mask marks at least one.
- **The ink.** The inked pixels are exactly those that aren't essential and are within an ink's tolerance. Each gets the nearest such ink, or the first in a tie. An ink is refused for having no pixel just when none is within its tolerance, and the picture's nearest color is then found.
- **The gray.** With `--gray`, the search aims for each pixel's gray, with the same budget, marks and ink. `--gray` is refused just when an essential pixel, or an ink that takes a pixel, isn't gray. Without it, the search aims for the picture as it was read.
- **Refusals.** Apart from a wrong command line, or a file that can't be read or written, a run is refused only for:
  - an output that's an input or another output, or that needs `--force`
  - a PNG or a small file that can't be decoded
  - marks that don't fit the picture, a mask that marks nothing, or an ink with no pixel
  - an exact color that `--gray` can't keep
  - a budget below the size of the smallest file. That size itself is accepted. That this file is small, with just one color and the essential and inked pixels, is only tested.
- **Success.** `encode` and `decode` give exit code 0 only if their outputs were saved.
- **Damage.** `decode` saves nothing unless the file's checksum is right, and a change to any one byte is always refused. Other damage is only tested, and could pass the checksum by a rare chance.
- **Overwriting.** Nothing is saved until the system has said that the output is neither an input nor another output that has been written. Without `--force`, it has also said that no ordinary file with bytes in it is there, both before the inputs were read and after. Another program, or a second run of this one, could still put a file there just before the save.
- **The arithmetic coder** always has room for its next bit. That a file reads back as what was written is only tested. But nothing above rests on that, since every file is decoded before it's measured.

**Checked on every run,** with a proof that no saved file skips the check: the decoded picture has the original's size, its exact colors at the marked pixels, and the ink's at the inked ones. With `--gray`, those are still the colors that were read or named, and every pixel is gray. It follows that a pixel which already has an ink's color is never changed. If all the pixels that are neither essential nor inked have one color, they come back in it, or in its gray with `--gray`. If a check failed, `encode` would panic and save nothing.

**Only tested**
- The fast code gives the same files and pictures as the plain version, bit for bit.
- The budget is nearly filled for the volcano and a small landscape, and the pictures are good. Thin lines and dots of any slope, place and color come back within 16 shades (test/lines.py and test/details.py).
- Paper stays white beside a marked area, and what marks hide has no effect on the rest (test/marks.py). A page of one color under its marks and ink needs no kept pixels. Three kinds of large marks each take at most four times the processor's time that no marks do (test/marking_time.py).
- Ink changes no pixel but its own, and is cheap enough for the errors above (test/ink.py). A run that inks no pixel writes what it would without `--ink`. The times were measured by hand.
- The search keeps a gray picture gray, and the volcano's file is the one that a gray copy of it gives (test/gray.py). Its time was measured by hand.
- The chapter's files and previews have known checksums, and a mean error under 13 (test/chapter.py).
- Before rounding, spreading comes within half a shade of plain averaging on small grids. On lattices of tens of thousands of nodes it comes within one shade, on three files and forty layouts of long lines. That's for version 2. On a lattice that's only a few nodes thick, even that can be far off, so there the test is of what `encode` writes, once it's clamped to 0 to 255. An older file in version 1 can be much further away (samples/unsettled.spx).
- A window's measure is close to the decoder's. One pixel's step is proved to be chosen only if that measure falls.
- Files read back, one that's cut short or has lost or gained a byte is refused, and a forged one doesn't make the decoder panic.
- Saved samples of all three versions still decode to the same pixels, with and without vector code, and the number of cores doesn't change a file. Only x86-64 has been tried.
- An output whose folder doesn't exist, or that is a folder, leaves every file as it was (test/outputs.py).
- A run that's killed, loses power or meets a failing disk leaves no preview beside a file that it doesn't show.
- PNGs of every layout and depth are read as the standard says, with any spare bytes after their pixels ignored (test/pngs.py), and written ones read back.
