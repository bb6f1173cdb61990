# Notes

## Rules that must always hold
1. The file is never larger than the budget that I gave.
2. What my pupils decode is exactly what I saw in the preview.
3. The pixels that I marked as essential have their exact colors, whatever inks I give, or I'm refused and nothing is written.
4. Moves are kept only if the measured error falls, so a longer search never gives me a worse picture.
5. A file that was damaged on its way is refused, and never shown as a wrong picture.
6. No file of mine is replaced unless I say `--force`, and never one that the run reads.
7. Files of versions 1 to 3 always decode as they did, and a decoder that knows those three reads every new file.
8. Every pixel that my inks take reaches my pupils in exactly its ink's color, or I'm refused and nothing is written.
9. With `--gray`, every pixel that my pupils decode is gray, or I'm refused and nothing is written. That's no exception to rules 3 and 8.
10. If all that I leave unmarked is one color, my marks never discolor it.

## Other rules

### Pictures
- A picture is read as 8-bit color on a white page, so a pixel's exact color is the one after 16-bit samples are rounded and transparency is blended with white. Color profiles, a camera's note of which way is up, and spare bytes after the compressed pixels are ignored, in a mask too. A PNG with a critical chunk that isn't in the standard is refused.
- A color's gray is (299 × red + 587 × green + 114 × blue) ÷ 1000, with a half rounded up. Masks aren't turned gray.
- The error that the search goes by is the sum of the squared differences over the red, green and blue of every pixel.
- In the preview, kept pixels are dots that grow with their spacing, and essential and inked pixels have their true size. The backdrop is chosen to be unlike the palette and the inks, and may have color even with `--gray`.

### Essential and inked pixels
- They're laid on top of the restored picture and don't spread, so a label has no halo. If they take the whole budget, the rest of the picture is one color. If the rest has only one color anyway, no pixel is kept.
- A file has ink only if I asked for it, even where that would keep a detail sharp in fewer bytes. A run that inks no pixel writes the same file and preview as it would without `--ink`.
- A mask that marks no pixel is refused even if other masks or areas mark some. An ink that only loses its pixels, to other inks or to essential pixels, isn't refused, and doesn't count against `--gray`.
- Marks are checked first, then inks, then `--gray`, and then the budget. A refusal names the first ink that has no pixel, with the picture's nearest color, and a tie between colors goes to the first in reading order. For `--gray`, it names the first essential pixel with color in reading order, or else the ink of the first such inked pixel.

### Tracing and searching
- A traced picture gets no search, even if one could give a lower error, so `--rounds` makes no difference. What's under essential and inked pixels isn't traced. If the edges alone aren't exact, and the budget allows, a tracing also keeps all that isn't paper, and then the picture's border. The paper is the median red, green and blue of the pixels that aren't essential or inked.
- The search rounds kept pixels to a palette of up to 256 colors. One pixel's step is kept only if the error falls in a window around it, and a batch of steps or trades only if the whole picture's error falls. So a kept batch may include a change that wouldn't have helped by itself.
- The search tries finer spacings, up to 2²² nodes, if it's inexact and over 5% of the budget is left either before or after its first few rounds. So `--rounds` doesn't affect which are tried. A detail may stay blurred when too few bytes are left for a lattice of every pixel.
- The same picture and options always give the same file.

### Files
- The budget covers the whole file and not the preview. The smallest file takes about 17 bytes.
- A file with inked pixels is in version 3. Any other is in version 1, unless version 2, which spreads until it has settled, gives it another error. A decoder refuses a version that's newer than itself, and says why.
- Versions 2 and 3 restore a node to within about one shade of plain averaging, before rounding, which the owner accepts. They can diverge on a lattice that's a few nodes thick and a thousand long, and the encoder drops such files for their error.
- A forged file of the largest size can take gigabytes and several seconds to refuse, or up to seven times as long if it's made never to settle. An input that never ends is read without end.

### Outputs
- Outputs are checked before anything is read or written, for these in turn:
  1. One that's an input or the other output is refused. If that shows only once the file exists, as with a link to a missing file, the other output is saved and the preview is refused.
  2. One that's a folder, or whose folder doesn't exist, gives exit code 2, even with `--force`. For a link into a missing folder, the message is "access is denied".
  3. Without `--force`, the refusal names each one that leads, directly or by a link, to an ordinary file with bytes in it, as `/dev/stdout` does after `>>`. This is checked again just before saving. Two runs that write the same outputs at once aren't kept apart.
- An output can also be an empty file, a terminal, a device or a pipe on a standard stream, with no `--force`. A pipe from `mkfifo` or `>(command)` gives exit code 2.
- An older file is replaced whole or not at all. The preview is emptied first and saved last, so a run that fails while saving may leave it empty. `decode --preview` draws it again.
- The summary isn't printed if an output is `/dev/stdout`. If it can't be printed, the outputs are still saved, and the exit code is 101, or 141 for a closed pipe.
