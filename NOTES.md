# Notes

## Open questions about the spec
- **May some files need a newer decoder?** The first version of the format doesn't always settle at its neighbors' averages: 3 of 91 real files were 12 to 102 shades away before rounding and clamping, where the owner accepts 1.3. So there's now a version 2, which spreads until it has settled. A file is written in version 2 only if version 1 would give it another error, as 3 of the chapter's 12 are. A decoder from before this change refuses those, and says why. Version 1 files decode as they always did. To write only version 1 again, make `:first` the default version of a `Sketch`, here and in src/plain.
- **What is "the preview"?** The spec says that it shows which pixels carry the picture, and that the decoder reproduces it. Here it's one picture with both: the restored picture on the left, and the kept pixels on the right. The decoder writes the left half, and the whole preview if it's asked to.
- **What is "the measured error", and how large is "a move"?** The error is the sum of the squared differences from the original, over the red, green and blue of every pixel. Decoding the whole picture after each pixel's move would take minutes. So one pixel's step is kept only if the error falls in a window around it, and a batch of steps, or of trades between distant pixels, only if the whole restored picture's error falls. A kept batch may include a change that wouldn't have helped by itself.
- **Should essential pixels spread?** Here they don't. They're laid on top of the restored picture, so that a marked label stays crisp and has no halo.
- **How large may a picture be?** The spec gives no limit, but a tiny file could otherwise ask the decoder for any amount of memory. Here it's 8192 pixels each way. A forged file of that size can still take gigabytes and several seconds, or up to seven times as long if it's made never to settle.

## Rules that must always hold
1. The file is never larger than the budget that I gave.
2. What my pupils decode is exactly what I saw in the preview.
3. The pixels that I marked as essential have their exact colors, or I'm refused and nothing is written.
4. Moves are kept only if the measured error falls, so a longer search never gives me a worse picture.
5. A file that was damaged on its way is refused, and never shown as a wrong picture.
6. My original picture is never overwritten.

## Other rules
- A picture is read as 8-bit color on a white page, and color profiles are ignored. So an essential pixel's exact color is the one after 16-bit samples are rounded and transparency is blended with white.
- The budget covers the whole file, and the smallest file takes about 17 bytes. The preview isn't counted.
- Essential pixels come first. If they take the whole budget, the rest of the picture is one color.
- An essential area that's partly outside the picture is refused, and so is a mask of another size.
- A restored node is within about one shade of plain averaging, before rounding. The owner accepts that much.
- Other kept pixels are rounded to a palette of up to 256 colors, which the encoder chooses.
- In the preview, kept pixels are drawn as dots that grow with the lattice's spacing, and essential pixels at their true size.
- The same picture and options always give the same file.
- An output replaces an older file of its name, whole or not at all. The preview is emptied first and saved last, so a run that fails while saving may leave it empty. `decode --preview` draws it again.
- Two outputs that are the same file are refused before anything is written. If that shows only once the file exists, as with a link to a missing file, the other output is saved and the preview is refused.
