# Reviews

## January 9, 2027, at 8f76f43

I drove the built page in Chromium, with real keys, clicks and taps, and found three bugs. Each starts
from the example.

### Bugs, worst first

**1. A mistyped start date becomes today without a word, and a late order is called on time.**

- Input: on Order, set Sewing starts to 04/10/2027 and Sewing due to 04/20/2027. The page says "11
  working days late". Click the start's month and type `0431`, for April 31, which doesn't exist. Then
  leave the field, by Tab or by pressing "See the style sheet".
- Right: the entry is refused with a notice, and the start stays April 10, as a holiday's day does in
  the same case. README.md says that sewing starts today only until you enter a date, and that the
  page says "on time" just if the order is sewn by the due date.
- Seen: there's no notice, and the field changes to today, January 9. The page says "on time, with 67
  working days to spare", and the buyer's sheet has "Jan 9, 2027 to Feb 1, 2027". April 10 is gone,
  also after a reload, and there's no Undo.
- It's the same after one press of the up arrow on the month of 03/31/2027, or with the year `20277`.
  With Enter, or the year `27`, there's a notice, but the earlier start is still lost. A mistyped due
  date also gets a notice and erases the earlier one, and with it the warning that the order is late.

**2. On a laptop, a tick is lost if it's pressed just after typing the first time of your own.**

- Input: the ticket's case 5, with a mouse, in a window of 1440 by 1000. On Operation times, type 40
  for Fuse cuffs. Without pressing Enter, click the middle of each of the four fusing boxes.
- Right: all four are ticked, for 21.12 minutes, 637 a day and $1.190, as the case says.
- Seen: the boxes move some 12 px sideways during the first click, and it does nothing. Fuse collar
  stays unticked, for 21.32 minutes, 620 a day and $1.223. A second click works.
- The click is also lost at widths of 1280 and 1366. It isn't at 1024 or 1920, on a phone, or if the
  table already has a time of yours.

**3. The sewing line can offer no addition, though a small one would speed it up.**

- Input: set Efficiency to 50% and Operators to 22. The line makes 164 a day.
- Right: an offer, since README.md says that the line "offers the smallest addition that would speed
  it up". One more operator still makes 164, but two make 193, with no new machine.
- Seen: there's no offer and no reason, as if nothing would help. With 21 or 23 operators there is
  one. It also happened in 4 of the 224 random jobs below.

### For the owner to decide

These look deliberate, but could hurt someone.

- **Ticked work can stay on the line, and the sheet doesn't say so.** Tick only "Join yoke to back".
  It keeps its station and is charged, since it waits for "Sew label to yoke". Only its row on
  Operation times says why. The ticket lets any operation be ticked, and the spec forbids this order.
- **A tick sets a hand arrangement aside, and only Sewing line says so.** Split station 2, for 525 a
  day, and then tick Fuse collar. The page promises the automatic line's 620, and Operation times and
  the sheet have no word of the arrangement. Arranging that line too replaces the first arrangement,
  with ten seconds to undo it.
- **The sheet doesn't name the quote's work before the line.** Make two pockets the quote, tick "Hem
  second pocket" and "Crease second pocket", and choose One pocket. The sheet says that it saves 1.6¢,
  where it was 9.0¢. It has no list, and doesn't say that the comparison leaves work out.

### What else I tried, and found right

- 250 random saved jobs, with ticks, times, shifts, holidays, learning days and three time zones, up
  to 200 operators and 1,000,000 shirts. For the 224 with a line, I compared the page with a separate
  model: order of work, machines, the sheet's lists, minutes, output, cost, dates, plan and due date.
- That all 1,728 styles get an offer in the example factory, with the four ticked and without.
- Odd numbers, such as `1,20,000`, `12.000` and Bengali digits, and markup in the style's name.
- Double clicks, a drag while another tab changes the style, Start over with Undo and a reload, full
  storage, and a saved job that's cut short.
- The CSV, the sheet's list under the print styles, and the ticks at a phone's width.
- Speed: with 200 of each machine and a date that can't be met, a change takes under 0.2 seconds.

I didn't try a real phone, a browser other than Chromium, or where the printed pages break.

## January 9, 2027, at ddcb953, a second look

The code is as it was for the review above, so its bugs still stand. I drove the built page in
Chromium where that review didn't go, and found four more. Each starts from the example, on January 9.

### Bugs, worst first

**1. On a narrow screen, an earlier notice hides Undo, and the job is lost.**

- Input: in a window 390 px wide, on Order, set Shirts ordered to 5000. Type `02292027`, which doesn't
  exist, in Sewing due, and click another field. Leave its black notice, which doesn't go by itself.
  Press "Start over".
- Right: Undo can be seen and pressed, since README.md says that discarding the job "offers Undo for
  ten seconds".
- Seen: the notice about the date covers all of the offer, and nothing shows that there is one. Ten
  seconds later it has run out, and the order is back to 12,000. Dismissing the notice in time does
  uncover it.
- Undo is also covered at widths of 500, 600 and 683, but not from 800 up. On a phone whose storage is
  full, "Your changes couldn't be saved on this device" hides it in the same way, with no mistyping.

**2. A start of today that's picked in the calendar isn't kept, so the order slips a day each day.**

- Input: on Order, set Sewing due to 02/01/2027. Open the calendar of Sewing starts, and pick today,
  January 9, with Enter. The order is "on time, with no working days to spare". Open the page again
  with the clock three days on.
- Right: sewing still starts on January 9, and is on time. README.md says that it starts today only
  "until you enter a date". Typing `01092027` does keep it, and so does picking January 10.
- Seen: the start is January 12, and the order is "3 working days late", with no notice. The field
  looks the same whether its date is kept or is following the clock.

**3. On a laptop, Print or "Make this the quote" does nothing just after a number is typed that makes
the order late.**

- Input: in a window 1366 px wide, set Sewing starts to 03/01/2027 and Sewing due to 03/25/2027, and
  open Style sheet. Type 20000 for Shirts ordered. Without pressing Enter, click the middle of Print,
  or of "Make this the quote".
- Right: the sheet is printed for 20,000 shirts, as it is with no due date, or the style becomes the
  quote.
- Seen: the button drops 37 px during the click, which is lost. Nothing is printed, or the quote stays
  at one pocket. A second click on Print works.
- Both clicks are also lost at a width of 1440, and neither is at 1920. This is like bug 2 above, but
  it's the main answer that moves, and not the table of times.

**4. Against a quote with no pockets, the list of changes can leave out a flap that's charged for.**

- Input: choose Flap, then no pockets, and press "Make this the quote". Choose One pocket, which still
  has the flap.
- Right: the sheet says "No pockets → One pocket; Flap pocket", as it does if Patch was chosen before
  no pockets. The two quotes are the same shirt, and a patch pocket would add just 13.1¢.
- Seen: "This version adds 18.0¢ a shirt. No pockets → One pocket." The main answer leaves the flap
  out too, though the sketch has it. Choose Patch, and that is listed as a change.

### For the owner to decide

- **An added detail can be said to take less work.** Press "Back to the quote", set Operators to 28,
  and choose Button-down, which only adds two operations. The buyer's sheet says "It takes 0.07 minutes
  less work", where with 42 operators it's 0.43 more. Likewise a second pocket takes 1.06 minutes more,
  and not 1.56. The figures are true of the two lines, since only the quote's sets the placket on
  lockstitch, but the comparison doesn't say so.
- **A move by hand can't always be taken back.** Drag "Set front placket" to station 2. The placket
  machine's station goes, and the line falls from 600 a day to 525. There's no Undo, and no move or
  split can bring that machine back. The only way is to discard the whole arrangement.

### What else I tried, and found right

- Printing to A4 PDFs: the example, and a sheet of six pages with 20 holidays and 10 learning days,
  from a phone's width in dark mode. I looked at all but the ends of them. No row was cut or lost,
  headings repeated, and notices weren't printed.
- About 3,000 random clicks, taps, entries and moves by keyboard, comparing the page with a fresh load
  of its saved job after every ten. Nothing crashed or became unreadable, and no figure was stale.
- 120 random jobs, 51 of them arranged by hand, for what README.md calls only tested. I pressed 600
  tiles, "Add" for a factory that's too small 47 times, the advice 109 times and the offer of operators
  17 times. Each gave what it had said, "late" marks included.
- Typing times and ticking in a sorted table, its search and filters, and dragging by touch.
- Seven browser languages, Bengali typed through an input method, blocked storage, going Back to the
  page after another tab changed the job, and two Undos on offer at once.
- A due date in 9999, a line of one shirt a day, and widths from 320 px with a very long holiday name.

I didn't try a real phone, a screen reader, or a browser other than Chromium.
