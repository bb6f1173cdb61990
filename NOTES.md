# Notes

## Open questions about the spec
- **Should an output replace a file that's already there?** Here it does, unless the same run reads that file. So `decode lesson.spx volcano.png` replaces the original volcano.png, and `encode *.png` in a folder of three pictures replaces two of them. The alternative is to refuse unless `--force` is given, which every second try at a picture would then need.
- **Should a mask that marks nothing be refused?** Here it's accepted, and the summary says "0 essential". That's what happens to white paint on a clear layer.
- **Should the search try harder when bytes are left over?** It never tries more than 160 nodes for each byte of room. So a thin black line on an 800 × 600 page takes 369 of 1,000 bytes and is blurred, with an error of 5.1, and a checkerboard of single pixels can stall with most of the budget unused. Trying finer lattices would take longer, and change some files.
- **May some files need a newer decoder?** The first version of the format doesn't always settle at its neighbors' averages: 3 of 91 real files were 12 to 102 shades away before rounding and clamping, where the owner accepts 1.3. So there's now a version 2, which spreads until it has settled. A file is written in version 2 only if version 1 would give it another error, as 3 of the chapter's 12 are. A decoder from before this change refuses those, and says why. Version 1 files decode as they always did. To write only version 1 again, make `:first` the default version of a `Sketch`, here and in src/plain. Version 2 can still diverge on a lattice that's a few nodes thick and a thousand long. The encoder drops such files for their error: of 1,177 that it made from thin strips, none showed more than 0.8 shades away. Curing it would take a version 3.
- **What is "the preview"?** The spec says that it shows which pixels carry the picture, and that the decoder reproduces it. Here it's one picture with both: the restored picture on the left, and the kept pixels on the right. The decoder writes the left half, and the whole preview if it's asked to.
- **What is "the measured error", and how large is "a move"?** The error is the sum of the squared differences from the original, over the red, green and blue of every pixel. Decoding the whole picture after each pixel's move would take minutes. So one pixel's step is kept only if the error falls in a window around it, and a batch of steps, or of trades between distant pixels, only if the whole restored picture's error falls. A kept batch may include a change that wouldn't have helped by itself. Of 1,044 kept steps in four pictures, 36 didn't lower the whole picture's error, and the worst raised it by under 0.04%.
- **Should essential pixels spread?** Here they don't. They're laid on top of the restored picture, so that a marked label stays crisp and has no halo.
- **How large may a picture be?** The spec gives no limit, but a tiny file could otherwise ask the decoder for any amount of memory. Here it's 8192 pixels each way. A forged file of that size can still take gigabytes and several seconds, or up to seven times as long if it's made never to settle.

## Rules that must always hold
1. The file is never larger than the budget that I gave.
2. What my pupils decode is exactly what I saw in the preview.
3. The pixels that I marked as essential have their exact colors, or I'm refused and nothing is written.
4. Moves are kept only if the measured error falls, so a longer search never gives me a worse picture.
5. A file that was damaged on its way is refused, and never shown as a wrong picture.
6. A run never overwrites the picture, the masks or the file that it reads.

## Other rules
- A picture is read as 8-bit color on a white page, and color profiles and a camera's note of which way is up are ignored. A PNG with a critical chunk that isn't in the standard is refused. So an essential pixel's exact color is the one after 16-bit samples are rounded and transparency is blended with white.
- The budget covers the whole file, and the smallest file takes about 17 bytes. The preview isn't counted.
- Essential pixels come first. If they take the whole budget, the rest of the picture is one color.
- An essential area that's partly outside the picture is refused, and so is a mask of another size.
- A restored node is within about one shade of plain averaging, before rounding. The owner accepts that much.
- Other kept pixels are rounded to a palette of up to 256 colors, which the encoder chooses.
- In the preview, kept pixels are drawn as dots that grow with the lattice's spacing, and essential pixels at their true size.
- The same picture and options always give the same file.
- An output replaces an older file of its name, whole or not at all. The preview is emptied first and saved last, so a run that fails while saving may leave it empty. `decode --preview` draws it again.
- If the summary can't be printed, the outputs are still saved, and the exit code is 101, or 141 for a closed pipe.
- Two outputs that are the same file are refused before anything is written. If that shows only once the file exists, as with a link to a missing file, the other output is saved and the preview is refused.
