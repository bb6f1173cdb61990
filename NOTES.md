# Notes

## Rules that must always hold
1. The file is never larger than the budget that I gave.
2. What my pupils decode is exactly what I saw in the preview.
3. The pixels that I marked as essential have their exact colors, whatever inks I give, or I'm refused and nothing is written.
4. Moves are kept only if the measured error falls, so a longer search never gives me a worse picture.
5. A file that was damaged on its way is refused, and never shown as a wrong picture.
6. No file of mine is replaced unless I say `--force`, and never one that the run reads.
7. Files of versions 1 to 3 always decode as they did, and a decoder that knows those three reads every new file.
8. Every pixel that my inks take reaches my pupils in exactly its ink's color, or I'm refused and nothing is written.
9. With `--gray`, every pixel that my pupils decode is gray, or I'm refused and nothing is written. That's no exception to rules 3 and 8.
10. If all that I leave unmarked is one color, my marks never discolor it.

## Other rules
- A file has ink only if I asked for it. So a detail may stay blurred, with bytes to spare, when too few are left for a lattice of every pixel.
- A file with inked pixels is written in version 3, which spreads as version 2 does. A run that inks no pixel writes the same file and preview as it would without `--ink`.
- Any other file is written in version 2, which spreads until it has settled, only if version 1 would give it another error. A decoder refuses a version that's newer than itself, and says why. Version 2 can diverge on a lattice that's a few nodes thick and a thousand long, and the encoder drops such files for their error. There's to be no new version for that.
- The preview has two halves: the restored picture on the left, and the kept pixels on the right. The decoder writes the left half, and the whole preview if it's asked to.
- The error is the sum of the squared differences from the original, over the red, green and blue of every pixel. With `--gray`, it's from the gray picture. One pixel's step is kept only if the error falls in a window around it, and a batch of steps or trades only if the whole picture's error falls. So a kept batch may include a change that wouldn't have helped by itself.
- Essential and inked pixels don't spread, and need no kept pixels. They're laid on top of the restored picture, so that a label has no halo. What's under them has no effect on the rest.
- If all the pixels that are neither essential nor inked have one color, none is kept, and they come back in that color, or its gray with `--gray`.
- A pixel is inked if it isn't essential, and none of its red, green and blue is further from an ink's than that ink's tolerance. The nearest such ink wins, and a tie goes to the one given first.
- An ink with no pixel at all within its tolerance is refused, but one that only loses its pixels to other inks or to essential pixels isn't. The message gives the picture's nearest color, and a tie goes to the first in reading order. If several inks have no pixel, it names the first. Marks are checked before inks, and the budget after them.
- A color's gray is (299 × red + 587 × green + 114 × blue) ÷ 1000, with a half rounded up. It's taken after transparency is blended with white. Masks aren't turned gray, so they mark the same pixels with `--gray`.
- With `--gray`, an ink takes pixels by their own colors, and not by their grays. So `000000,128` doesn't turn a red curve black, and `4c4c4c` doesn't take it either.
- `--gray` is refused if an essential pixel isn't gray, or an ink that isn't gray takes a pixel. Neither is turned gray or left in color. An ink that loses all its pixels doesn't count. The message names the first such essential pixel in reading order, or else the ink of the first such inked one. That's checked after marks and inks, and before the budget.
- A side is at most 8192 pixels. A forged file of that size can take gigabytes and several seconds to refuse, or up to seven times as long if it's made never to settle.
- A picture is read as 8-bit color on a white page, and color profiles and a camera's note of which way is up are ignored. Spare bytes after a PNG's compressed pixels are ignored, in a mask too. A PNG with a critical chunk that isn't in the standard is refused. So an essential pixel's exact color is the one after 16-bit samples are rounded and transparency is blended with white.
- The budget covers the whole file, and the smallest file takes about 17 bytes. The preview isn't counted.
- A picture of up to 2²² pixels and 256 colors is traced, if that fits the budget and comes back within two shades at every pixel. There's then no search, even if one could give a lower error, so `--rounds` makes no difference. What's under essential and inked pixels isn't traced.
- A tracing keeps the pixels on both sides of every edge. If that isn't exact, and the budget allows, it also keeps all that isn't paper, and then the picture's border. The paper is the median red, green and blue of the pixels that aren't essential or inked.
- Much of the budget counts as left if that's over 5%. It's judged before and after the first few rounds, and either will do, so `--rounds` doesn't affect which lattices are tried.
- The finer lattices stop at 2²² nodes, which is every pixel of 2048 × 2048.
- Essential and inked pixels come first. If they take the whole budget, the rest of the picture is one color.
- An essential area that's partly outside the picture is refused, and so is a mask of another size. So is a mask that marks no pixel, even if other masks or areas mark some. In a mask that marks some, white paint still marks nothing.
- A restored node is within about one shade of plain averaging, before rounding. The owner accepts that much.
- Other kept pixels are rounded to a palette of up to 256 colors, which the encoder chooses.
- In the preview, kept pixels are drawn as dots that grow with the lattice's spacing, and essential and inked pixels at their true size. The backdrop is chosen to be unlike the palette and the inks.
- The same picture and options always give the same file.
- An output that's a folder, or whose folder doesn't exist, stops the run with exit code 2 before anything is read or written. That's found after a clash with an input or another output, and before the need for `--force`. For a link into a missing folder, the message is "access is denied".
- Without `--force`, outputs are checked before any input is read, and again just before saving. The refusal names each one that has bytes, and that includes `/dev/stdout` if it leads to such a file, as after `>>`.
- With `--force`, an output replaces an older file of its name, whole or not at all. The preview is emptied first and saved last, so a run that fails while saving may leave it empty. `decode --preview` draws it again.
- Only a pipe on a standard stream, such as `/dev/stdout`, can be an output. One from `mkfifo` or `>(command)` gives exit code 2, with or without `--force`.
- If the summary can't be printed, the outputs are still saved, and the exit code is 101, or 141 for a closed pipe.
- Two outputs that are the same file are refused before anything is written. If that shows only once the file exists, as with a link to a missing file, the other output is saved and the preview is refused.
- Two runs that write the same outputs at once aren't kept apart, and an input that never ends is read without end.
