# Notes

## Open questions about the spec
- **What is "the preview"?** The spec says that it shows which pixels carry the picture, and that the decoder reproduces it. Here it's one picture with both: the restored picture on the left, and the kept pixels on the right. The decoder writes the left half, and the whole preview if it's asked to.
- **What is "the measured error"?** Here it's the sum of the squared differences from the original, over the red, green and blue of every pixel.

## Rules that must always hold
1. The file is never larger than the budget that I gave.
2. What my pupils decode is exactly what I saw in the preview.
3. The pixels that I marked as essential have their exact colors, or I'm refused and nothing is written.
4. Moves are kept only if the measured error falls, so a longer search never gives me a worse picture.
5. A file that was damaged on its way is refused, and never shown as a wrong picture.
6. My original picture is never overwritten.
