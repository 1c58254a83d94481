# Shirt Style and Sewing Line

A buyer asks a Bangladeshi factory what a second pocket would really cost. This page answers. Choose
a shirt's collar, front, cuffs, pockets and seams, and it redraws the sketch, turns the details into
sewing operations, groups those into workstations and shows the slowest. It runs in the browser, with
no server, and saves your work there. It's written in Stet, whose pages are experimental.

    stet run --watch    # serves it at http://127.0.0.1:8080
    stet prove          # proves the claims
    stet test           # runs the tests, some of which need Chromium
    stet release        # writes the site to site/dist

## Using it

- **Shirt.** Each tile says how many shirts a day it would gain or lose. The figures are compared
  with the quote, and what's new since then is amber. "Make this the quote" moves that baseline.
- **Factory** has the line's operators and machines. **Order** has the quantity, the cost of an
  operator's day, the shift, its breaks and the efficiency.
- **Sewing line** has a bar for each station, with the slowest in red, and offers the smallest
  addition that would speed it up. Point at a bar to see its work on the sketch. Below it, drag
  operations between stations. A move that would break a rule is refused, with the reason.
- **Operation times** takes the factory's own times. Those that come with the page are plausible
  examples and weren't measured, so replace them before you quote a real price.
- **Style sheet** has the minutes per shirt, the machines needed and the days to finish, to print.

## What it assumes

The brief leaves these open.

- A station has one kind of machine and up to four operations. Each of its operators has a machine,
  and does all of those operations on a share of the shirts.
- A normal shift has at most eight hours of work, and Fridays are off. Overtime is never counted on.
  Public holidays, learning a new style and rework aren't modeled, other than by the efficiency.
- Shirts move one at a time, and the order's days include the wait for the first to come through.
- The cost is the line's time, for all of its operators, even any who have no station. It leaves out
  cloth, trims, cutting, final pressing and packing.
- The quote is a style, and not a frozen price. It's worked out for the same factory and order.

## The rules, and how they're kept

The rules are in site/src/rules, which has no vars or views. The state is in site/src/job.stet.

**Proved** for every line that a figure can come from, whether it was balanced, arranged by hand or
loaded from storage (line.stet):

- Every operation that the style requires is assigned exactly once, and no other is.
- No operation comes before one that it depends on.
- Each station's machine can do its operations, and the stations together need no more operators,
  or machines of any kind, than the factory has.

Those three are checked whenever a line is made. What's proved is that the check accepts exactly the
lines that keep them, and that there's no other way to make a line. That the balancer always proposes
such a line, when the factory is large enough, is only tested.

**Proved** of the promise (shift.stet, promise.stet and estimate.stet), for calls that return:

- The shirts a day are exactly the most that the slowest station can make at the entered efficiency,
  in the shift less all its breaks, and in no more than eight hours.
- The days are the fewest in which the line can fill and then make the whole order at that rate.

Looking up and adding a station's times, on which both rest, is only tested.

**Only tested:**

- Which operations each detail calls for, and what each depends on. Tests go through all 1,728
  styles, and it's proved only that no dependencies form a circle.
- That the balancer finds the fastest line among those that follow the operations' listed order. It's
  compared with trying every grouping of short stretches. A line arranged by hand may be faster.
- That on a balanced line, a second pocket never raises the output, and another operator or machine
  never lowers it.
- That a simulated line finishes within the promised days.
- The costs, the dates, the advice, and all that the page draws and says.

The printed layout was only checked by hand.

## Stet's parts

The page uses the starter's look, icons, tabs, toasts, tooltips, extra/data_table and extra/sortable.
It leaves out extra/zoomable, since the sketch fits its frame and the tiles are its close-ups, and
extra/undo, since each step that discards an arrangement, the times or the whole job offers Undo in a toast.
