# Reviews

## 2027-01-09, at 1021127

Two bugs, both in how good the picture is. Nothing broke any of the nine rules in NOTES.md.

### Bugs

Each picture is a white 1600 × 1200 PNG with level lines one pixel thick, and is run as `encode PICTURE FILE PREVIEW`, with the default budget of 2,000 unless another is given. Ranges include both ends.

**1. Short colored lines come back black, with bytes to spare.**
- **Input.** A black line at y = 300, x = 100 to 699, and a key of three lines at x = 400 to 439: ff0000 at y = 101, 00a000 at y = 151 and 0000ff at y = 201.
- **Right answer.** A red, a green and a blue line. The picture has five colors and 720 pixels that aren't white, and README.md gives a sharp line a little over a byte a pixel. None of the limits that it lists applies, and in a key the color is the meaning.
- **What it did.** `1441 of 2000 bytes: 3,344 pixels kept in 3 colors, 0 essential, error 0.85`. The green and the blue lines are sharp, and both are 00090f, so they look like the black one. `--budget 4000` gives the same colors, in 1,469 bytes. The small error gives no warning, though the preview does show it.
- **Also.** With the black line and just one ff0000 line, at y = 251, x = 400 to 419, the red one comes back as 080000, even with `--budget 20000` or `--rounds 40`. At y = 200 it comes back red. With `--gray` it's 020202 and not 4c4c4c, so the preview shows two lines as alike that the photocopier would tell apart.

**2. A short black line stays blurred, whatever the budget, though a longer one is sharp.**
- **Input.** One black line at y = 300, x = 300 to 399.
- **Right answer.** A sharp line, but for a pixel or two, as "Thin lines and spare bytes" in README.md says. The picture is under 2048 × 2048, the budget has 20 bytes for each pixel of the line, and it's neither a checkerboard nor a lone dot.
- **What it did.** `251 of 2000 bytes: 218 pixels kept in 2 colors, 0 essential, error 1.07`. The line is 555555, between two rows of aaaaaa. `--budget 20000` and `--rounds 100` each print the same size and error. Lengths of 50 and 150 are as blurred, while 200 and 300 are sharp, in under 1,000 bytes.

`--ink` gets around both, as tried on the lone red line and on the short black one.

### For the owner to decide

These are at or near a gap that README.md or NOTES.md names. Each was tried, and could hurt a user.
- **`--gray` refuses essential pixels and inks that have color.** So README.md's own `--essential 184,86,32,6` and `--ink 14141e` are refused with it, and a colored label can't be marked without a gray copy from another program. This is the first open question in NOTES.md.
- **`--gray --ink 000000,128` turns a navy line (000078) black,** since it takes every dark pixel.
- **Dots and dashes are lost or discolored, with bytes to spare.** On a white 800 × 600 page, a dashed line one pixel thick (3 on and 3 off, y = 300, x from 50 to 748) loses 79 of its 351 pixels, in 812 of 20,000 bytes. Dots of 3 × 3 in ff0000, 00a000 and 0000ff, at 100,100 and 200,200 and 300,300, all come back as 553555, in 451 of 2,000 bytes. The dots may be bug 1 again.
- **Over 2048 × 2048, a thin line fades.** A black one 600 long on 2400 × 1800 comes back as b6b6b6, in 857 of 2,000 bytes.
- **A larger budget can give a worse picture.** The gray volcano's error is 4.80 in 960 bytes and 5.27 in 980. Only more rounds are promised to be no worse.
- **Two runs at once can both succeed without `--force`,** and then only one's outputs are left. That happened in one try of six.
- **With `--force`, a failed save loses the old preview,** which is left empty (tried with `/dev/full` as FILE).
- **White paint in a mask that has other paint marks nothing,** with no warning but the summary's count.
- **A PNG whose camera note says to turn it is sent unturned.**
- **A forged file of 16 bytes** took 4 seconds and 660 MB to refuse.

### What was tried, and held
- About 13,000 random runs, checked by a separate script: sides from 1 to 8192, budgets from 15 up, and areas, masks, up to eight inks and `--gray` in combination. It checked the budget, both previews, the exact and gray pixels, the printed error and counts, each refusal, and that the budget which a refusal names is enough. None panicked.
- The chapter in color and in gray, 8192 × 8192 with `--gray`, an ink and an area, and flags, grids, stripes, checkerboards and scattered dots. The slowest was a flag of three stripes at 2048 × 2048, which took 83 seconds in 10,000 bytes. This machine took about three times as long as README.md says on the chapter.
- 900 damaged files, which were all refused, and 900 forged ones, of which none caused a panic.
- Links, hard links, a loop of links, odd and long names, devices, outputs that are inputs or standard output, `encode` piped into `decode`, files cut short or doubled, and odd values of the options.
