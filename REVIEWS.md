# Reviews

## January 9, 2027, at 8f76f43

I drove the built page in Chromium, with real keys, clicks and taps, and found three bugs. Each starts
from the example.

### Bugs, worst first

**1. A mistyped start date becomes today without a word, and a late order is called on time.**

- Input: on Order, set Sewing starts to 04/10/2027 and Sewing due to 04/20/2027. The page says "11
  working days late". Click the start's month and type `0431`, for April 31, which doesn't exist. Then
  leave the field, by Tab or by pressing "See the style sheet".
- Right: the entry is refused with a notice, and the start stays April 10, as a holiday's day does in
  the same case. README.md says that sewing starts today only until you enter a date, and that the
  page says "on time" just if the order is sewn by the due date.
- Seen: there's no notice, and the field changes to today, January 9. The page says "on time, with 67
  working days to spare", and the buyer's sheet has "Jan 9, 2027 to Feb 1, 2027". April 10 is gone,
  also after a reload, and there's no Undo.
- It's the same after one press of the up arrow on the month of 03/31/2027, or with the year `20277`.
  With Enter, or the year `27`, there's a notice, but the earlier start is still lost. A mistyped due
  date also gets a notice and erases the earlier one, and with it the warning that the order is late.

**2. On a laptop, a tick is lost if it's pressed just after typing the first time of your own.**

- Input: the ticket's case 5, with a mouse, in a window of 1440 by 1000. On Operation times, type 40
  for Fuse cuffs. Without pressing Enter, click the middle of each of the four fusing boxes.
- Right: all four are ticked, for 21.12 minutes, 637 a day and $1.190, as the case says.
- Seen: the boxes move some 12 px sideways during the first click, and it does nothing. Fuse collar
  stays unticked, for 21.32 minutes, 620 a day and $1.223. A second click works.
- The click is also lost at widths of 1280 and 1366. It isn't at 1024 or 1920, on a phone, or if the
  table already has a time of yours.

**3. The sewing line can offer no addition, though a small one would speed it up.**

- Input: set Efficiency to 50% and Operators to 22. The line makes 164 a day.
- Right: an offer, since README.md says that the line "offers the smallest addition that would speed
  it up". One more operator still makes 164, but two make 193, with no new machine.
- Seen: there's no offer and no reason, as if nothing would help. With 21 or 23 operators there is
  one. It also happened in 4 of the 224 random jobs below.

### For the owner to decide

These look deliberate, but could hurt someone.

- **Ticked work can stay on the line, and the sheet doesn't say so.** Tick only "Join yoke to back".
  It keeps its station and is charged, since it waits for "Sew label to yoke". Only its row on
  Operation times says why. The ticket lets any operation be ticked, and the spec forbids this order.
- **A tick sets a hand arrangement aside, and only Sewing line says so.** Split station 2, for 525 a
  day, and then tick Fuse collar. The page promises the automatic line's 620, and Operation times and
  the sheet have no word of the arrangement. Arranging that line too replaces the first arrangement,
  with ten seconds to undo it.
- **The sheet doesn't name the quote's work before the line.** Make two pockets the quote, tick "Hem
  second pocket" and "Crease second pocket", and choose One pocket. The sheet says that it saves 1.6¢,
  where it was 9.0¢. It has no list, and doesn't say that the comparison leaves work out.

### What else I tried, and found right

- 250 random saved jobs, with ticks, times, shifts, holidays, learning days and three time zones, up
  to 200 operators and 1,000,000 shirts. For the 224 with a line, I compared the page with a separate
  model: order of work, machines, the sheet's lists, minutes, output, cost, dates, plan and due date.
- That all 1,728 styles get an offer in the example factory, with the four ticked and without.
- Odd numbers, such as `1,20,000`, `12.000` and Bengali digits, and markup in the style's name.
- Double clicks, a drag while another tab changes the style, Start over with Undo and a reload, full
  storage, and a saved job that's cut short.
- The CSV, the sheet's list under the print styles, and the ticks at a phone's width.
- Speed: with 200 of each machine and a date that can't be met, a change takes under 0.2 seconds.

I didn't try a real phone, a browser other than Chromium, or where the printed pages break.
