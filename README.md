# sparsepix

sparsepix fits a textbook illustration into a kilobyte or two, so that a school on a slow connection can get it. It keeps a few well-chosen pixels, and restores the rest by letting their colors spread. You choose how many bytes the file may take, and you see a preview of exactly what your pupils will get.

## Sending a picture

Run these commands from this folder. The first builds the program, and the second turns a picture of 400 × 300 pixels into a file of at most 1,500 bytes. Its `--essential` keeps the rim of the crater exactly as it is.

    stet build -o tmp/sparsepix
    tmp/sparsepix encode samples/volcano.png tmp/volcano.spx tmp/preview.png --budget 1500 --essential 184,86,32,6

The second command prints this:

    1498 of 1500 bytes: 2,994 pixels kept in 18 colors, 192 essential, error 4.65

The error says how far the restored picture is from yours, in shades from 0 to 255 (as a root mean square). A small error can hide a lost detail, so always look at the preview, which is now in tmp/preview.png. It has the restored picture on the left, and the pixels that carry it on the right.

![A restored volcano, beside the outlines that its kept pixels form](samples/volcano-preview.png)

Send tmp/volcano.spx to your pupils. They get the picture back with this command, which prints nothing:

    tmp/sparsepix decode tmp/volcano.spx tmp/volcano.png

To run either command again, add `--force`. Without it, sparsepix won't replace a file that has anything in it.

## Options

`encode PICTURE FILE PREVIEW` reads a PNG picture, and takes these options. Only `--essential`, `--mask` and `--ink` can be given more than one value, by repeating them.

| Option | What it does |
|-|-|
| `--budget BYTES` | This is the most that FILE may take. It's 2000 by default. |
| `--essential X,Y` or `X,Y,W,H` | This pixel or rectangle keeps its exact colors, and has to be all inside the picture. The top left pixel is 0,0. |
| `--mask PNG` | Each pixel that isn't pure white in this picture is essential. The mask has to be the same size as your picture, and clear counts as white. |
| `--ink RRGGBB` or `RRGGBB,TOLERANCE` | Every pixel of this color, or within the tolerance of it, is drawn in exactly this color. You can name up to eight different colors. |
| `--gray` | The picture is sent in shades of gray. |
| `--rounds N` | The search tries this many more rounds of moves after its first few. It's 10 by default. |
| `--force` | Outputs that are already there are replaced. |

`decode FILE PICTURE` takes `--force` too, and with `--preview PNG` it also writes the preview.

**Ink keeps lettering and outlines crisp.** Name their color in hexadecimal, as in `--ink 14141e`. For black lettering with smooth edges, try `--ink 000000,128`, but beware that this takes every dark pixel, so a shadow or a dark green field turns black too. The tolerance is from 0 to 255, and is 0 by default. A pixel is inked if it isn't essential, and none of its red, green and blue is further than that from the ink's. The nearest such ink wins, and a tie goes to the one given first. The summary counts the inked pixels, and its error is still measured against your picture.

**Gray is for a black-and-white photocopier.** The preview's left half shows whether two colors come out alike, and the error is measured against the gray picture. Essential and inked pixels still have to be exact, so `--gray` is refused if an essential pixel isn't gray, or if an ink that isn't gray takes a pixel. Inks take pixels by the colors that they had before. So for lettering in 14141e, name a gray that reaches it, as in `--gray --ink 151515,9`.

If a request can't be met or a file is damaged, sparsepix says why, and its exit code is 1. For example, it says how many bytes your essential and inked pixels need if they don't fit. The exit code is 2 for a wrong command line, or a file that can't be read or written.

## Limits

- **A side can be up to 8192 pixels.**
- **Essential and inked pixels come first in the budget,** so they can leave too few bytes for the rest. Ink costs more the longer its edges are, so a page of text or a speckled photograph takes many bytes.
- **Small details are safest in a drawing of flat colors.** If it has up to 256 colors and the budget allows, it's *traced*, which means that the pixels on both sides of every edge are kept. Its lines and dots then come back within two shades, and nearly always exactly.
- **Any other picture is *searched*,** as when it has a photograph, a gradient or smooth-edged lettering. The search goes by the whole picture's error. It can blur a thin line, or lose fine dashes, a checkerboard, a lone dot or a pale line, even with bytes to spare. Keep what matters with `--ink` or `--essential`.
- **A large page needs more bytes to be sharp,** however blank it is. Sharp details take up to a byte for each 3,000 pixels of the page, and a thin line can add a little over a byte for each of its own. With fewer, they're blurred though bytes are left. For example, a key that's exact at 2048 × 2048 in 1,636 bytes is blurred in a budget of 1,500.
- **Over 2048 × 2048,** which is about 4 million pixels, nothing is traced, and a thin line stays blurred unless it's inked or essential.
- **A larger budget can give a worse picture.** More rounds never do.
- **A file with ink needs a decoder that knows ink,** such as this one. A gray file needs nothing new.
- **Encoding usually takes a few seconds or less** on four cores, and decoding under a second. A search for fine details can take half a minute. The largest picture takes 4 to 20 seconds, and from 600 MB to 1.8 GB of memory. Marks can add to the time, most of all if they leave too few bytes for a tracing or cover fine detail.

## What is proved, and what is only tested

Stet's compiler proves some rules for every input. The proofs are about runs that finish, so they don't say that the program can't crash. They start at the options' values and the pictures' pixels, and stop at the pixels that are saved. Reading the command line, reading and writing PNGs, and all that's printed are only tested.

**These rules are proved.**
- The file is never larger than the budget, and the summary is never printed into an output.
- `encode` and `decode` draw the same preview from the same file, and its left half is the decoded picture.
- The search goes by the exact error of the decoded picture. A round of moves is kept only if it lowers that error, so a larger `--rounds` never gives a larger one.
- A tracing is sent only if every pixel that isn't inked is within two shades. If one is found, for a picture of up to 2048 × 2048, nothing takes its place but an exact file. Finding one is only tested.
- Unless the picture is traced, or is exact with no kept pixels, the search tries several spacings and palettes. The one with the least error gets the remaining rounds, and the file is no worse than its result. If that trial is inexact and leaves over 5% of the budget, a spacing of one pixel was tried too, for a picture of up to 2048 × 2048.
- The essential pixels are exactly those that are in an area or aren't white in a mask, and every mask marks at least one.
- The inked pixels, and the ink that each gets, are exactly as described above. An ink is refused just when no pixel is within its tolerance.
- With `--gray`, the search aims for each pixel's gray, with the same budget, marks and ink. It's refused just when an essential pixel, or an ink that takes a pixel, isn't gray. Without it, the search aims for the picture as it was read.
- `decode` saves nothing unless the file's checksum is right, and a change to any one byte is always refused. Other damage could pass the checksum by a rare chance.
- Nothing is saved until the system has said that the output is neither an input nor another output that has been written. Without `--force`, it has also said that no ordinary file with bytes in it is there, both before the inputs were read and after. Another program, or a second run, could still put one there just before the save.
- The exit code is 0 only if the outputs were saved.
- A run is refused only for one of these reasons:
  - An output is an input or another output, or needs `--force`.
  - A PNG or a small file can't be decoded.
  - A mark doesn't fit the picture, or a mask marks nothing.
  - An ink has no pixel within its tolerance. The picture's nearest color is then found for you.
  - `--gray` can't keep an essential or inked pixel exact.
  - The budget is below the size of the smallest file. That size itself is accepted.

**These rules are checked on every run,** and it's proved that no saved file skips the check. If one failed, `encode` would crash and save nothing.
- The decoded picture has your picture's size, its exact colors at the essential pixels, and the ink's at the inked ones. So a pixel that already has an ink's color is never changed.
- With `--gray`, every pixel is gray, and the essential and inked ones still have the colors that were read or named.
- If all the pixels that are neither essential nor inked have one color, they come back in it, or in its gray with `--gray`.

**These are only tested.**
- The pictures are good, and the search nearly fills the budget. A chapter of twelve illustrations has a mean error under 13.
- Thin lines and dots of any slope, place and color come back within 16 shades, but for up to three pixels of a line. That's tested mostly on traced pages. On searched pages it's tested for one key and three dots, and a dozen dark lines are tested for a small error. Two other slopes are known to stay blurred there.
- Paper stays white beside a marked area, what marks hide has no effect on the rest, and ink changes no pixel but its own.
- The smallest file has just one color, and the essential and inked pixels.
- The preview's right half shows the kept, inked and essential pixels.
- A file reads back as it was written, and one that's cut short or has lost or gained a byte is refused. A forged one doesn't crash the decoder.
- Files of all three versions still decode to the same pixels, with and without vector code, and the number of cores doesn't change a file. Only x86-64 processors have been tried.
- The fast code gives the same files and pictures as a slower, plain version of the method.
- Colors spread to within about a shade of plain averaging. An older file, in version 1, can be much further off.
- A mistyped folder leaves every file as it was. A run that's killed, loses power or meets a failing disk leaves no preview beside a file that it doesn't show.
- PNGs of every layout and depth are read as the standard says, and written ones read back.
- Three kinds of large marks each take at most four times the processor's time that no marks do. The other times here were measured by hand.

NOTES.md has the finer rules, and AGENTS.md is a guide to the code.
