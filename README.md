# Shirt Style and Sewing Line

A buyer asks a Bangladeshi factory what a second pocket would really cost. This page answers. Choose
a shirt's collar, front, cuffs, pockets and seams, and it redraws the sketch, turns the details into
sewing operations, groups those into workstations and shows the slowest. It runs in the browser, with
no server, and saves your work there. It's written in Stet, whose pages are experimental.

    stet run --watch    # serves it at http://127.0.0.1:8080
    stet prove          # proves the claims
    stet test           # runs the tests, some of which need Chromium
    stet release        # writes the site to site/dist

## Using it

- **Shirt.** Each tile says how many shirts a day it would gain or lose, always comparing the two
  styles' automatic lines. If either has none, the tile gives the shirts a day that pressing it would
  show, with no sign, or says why there are none. The figures are compared with the quote, and what's
  new since then is amber. "Make this the quote" moves that baseline. If either line was arranged by
  hand, that comparison says so, and doesn't put its cost down to a pocket. Two quotes that are the
  same shirt give the same comparison, so against one with no pockets, a pocket's shape is named just
  if it isn't Patch.
- **Factory** has the line's operators and machines. **Order** has the quantity, the cost of an
  operator's day, the shift, its breaks and the efficiency. Until you enter a start, its field is
  blank, and Order says that sewing starts today, whichever day that is. A start that you pick or
  type is kept, today included, and its Clear button goes back to that. Order also takes holidays,
  learning days and a due date, which the quote shares.
- **Sewing line** has a bar for each station, with the slowest in red, and offers the smallest
  addition that would speed it up, of operators and the kinds of machine that the factory has. Now
  and then it offers none, though one would help (REVIEWS.md). Point at a bar to see its work on the
  sketch. Below it, drag operations between stations. A move that would break a rule is refused, with
  the reason.
- **Operation times** takes the factory's own times. Those that come with the page are plausible
  examples and weren't measured, so replace them before you quote a real price. A time of yours for
  a machine that the line passes over stays in its row, marked as not used. It also has the ticks for
  work that's done before the line.
- **Style sheet** has the minutes per shirt, the machines needed, the days to finish and a daily
  plan, to print. It says how many of the line's times are examples, if any are. A time of yours
  counts only if it's for the machine that does the work. One that equals the example still counts as
  an example, even if you measured it. If the comparison with the quote rests on other example times,
  it says that too.
- A number field refuses what it can't take by naming itself, its range, and whether it wants a whole
  number or dollars and cents. It then shows the value that the figures use.
- A date that's picked is taken at once, and one that's typed is taken at Enter, or when you leave the
  field. One that doesn't exist, is incomplete or emptied, or hasn't a year of four digits is refused,
  with a notice that names the field. Only a Clear button removes the start or the due date.
- One click both takes a number or a date that's just been typed and presses its control. The entry
  waits for the mouse's button to come up, for three seconds at most, so that nothing moves meanwhile.
- If the saved job can't be read, the page shows the example and says so, until you change something.
- A step that discards an arrangement, the times or the whole job offers **Undo** for ten seconds.
  If that takes back anything entered since, in any tab, it says so and offers **Redo**. An
  arrangement that no longer fits the factory is kept until you discard it or make another. One
  that's in use can always be discarded, even if the shift has no time for a shirt.
- Whenever Undo or Redo is offered, it can be seen and pressed, at any width. The offers stay at the
  foot of the window, with any refusals above them, in a list that scrolls if it has to. While that
  list shows, a notice such as "Your changes couldn't be saved" moves to the top.

## Will it be on time?

- **Holidays.** Enter up to 20, each with a name, a first day and a last day, both included. They may
  overlap. A last day before the first is refused, whichever of the two was changed, so to move a
  holiday later, change its last day first. A working day is neither a Friday nor in a holiday.
  Nothing is sewn or charged on other days, and a start on one moves to the next working day.
- **Learning days.** Enter up to 10 whole percentages, from 10 to 100, for the first working days in
  order. Such a day does that share of a full day's work, filling the line included, but its hours
  cost as much as any day's. "Shirts a day" and the tiles' gains stay at full pace.
- **Sewing due** is optional. The order is on time if sewing ends on or before it. The main answer
  and the sheet give the working days to spare, or the working days late and the shirts sewn by then.
  They give the latest start that meets the date, even if it has passed, and say so if just one of
  this style and the quote is late. A style with no estimate is neither late nor on time.
- A tile that isn't chosen is marked "late" just if pressing it would show a late order. Unlike its
  gain, that goes by the style's arrangement, if it has one in use.
- A late order gets an offer of the fewest extra operators, up to 200 in all, with which the page
  would say on time. It adds no machine and discards no arrangement. If no number would do, the page
  says so.
- **The daily plan,** on the sheet, has each working day's date, shirts and total so far. The total is
  the full days' work done, less the filling, times the shirts a day, rounded down and kept between 0
  and the order. It marks the learning days, the due date, and the holidays between its first day and
  its last. Past 60 working days it lists the first 60 and the last, and says how many are left out,
  if any are.

These must always hold:

- A date that you entered stays until you enter another, clear it or discard the job, and a refused
  entry changes nothing.
- The page says "on time" just if the whole order is sewn by the due date, on working days alone.
- The days' shirts add up to exactly the order, and no day has more than the slowest station can make
  in a normal shift less its breaks.
- With none of the three entered, every figure is as it was before they could be, and a job that was
  saved then still opens.

## Work done before the line

- **The ticks.** On Operation times, each operation has a box, "Done before the line". The ticks are
  the factory's, so they're saved with the job and shared by the quote and every style. "Start over"
  clears them, and resetting the times doesn't. They can be reached even when the style has no line.
- Such work has no station. It's left out of the minutes per shirt, the filling and the count of
  example times, and the line is balanced without it. Unticking puts it back, with any time of yours.
- It keeps its row and its step on Operation times and in the CSV, with "before" for its station. The
  row has its own machine, or lockstitch if that would have to stand in. The sheet lists this style's
  work before the line above the workstations, and says that the minutes and the cost leave it out.
- **A tick can't put work ahead of what it waits for.** A ticked operation stays on the line for as
  long as something that it waits for in this style is on the line, and its row says what. The tick
  is kept, and counts as soon as that work is done before the line too.
- An arrangement is for the work that was on the line when it was made. While the ticks leave other
  work there, it's set aside like any that doesn't fit, and the automatic line is used.
- If all of a style's work is ticked, it has no line, no estimate and no sheet, and the page says why.

These must always hold:

- Work that's done before the line takes none of the line's time, operators or machines, and the
  sheet names all of it.
- No operation comes before one that it depends on, whatever is ticked.
- With nothing ticked, every figure is as it was before there were ticks, and a job that was saved
  then still opens.

## What it assumes

The brief leaves these open.

- A station has one kind of machine and up to four operations. Each of its operators has a machine,
  and does all of those operations on a share of the shirts.
- A normal shift has at most eight hours of work, and Fridays are off. Overtime is never counted on.
  The page knows only the holidays and learning days that you enter. Rework isn't modeled, other than
  by the efficiency.
- A date is judged as its field shows it. A browser may correct one as it's typed, as when Chromium
  makes month 13 into 12.
- Shirts move one at a time, and the order's days include the wait for the first to come through.
- The cost is the line's time, for all of its operators, even any who have no station. It leaves out
  cloth, trims, cutting, final pressing and packing.
- The quote is a style, and not a frozen price. It's worked out for the same factory and order.

The owner has settled these.

- **No factory has checked the operations,** their order or their times.
- The balancer keeps to the listed order of work, so that an added pocket can never look faster by
  luck. Other orders can do better. In the example factory, one makes 669 one-pocket shirts a day and
  not 646, and another needs 13 operators and not 14. So a detail's cost depends partly on that order.
- Only the used part of the last day is charged. The example costs $15,166, where 21 whole days would
  be $15,876.
- The advice offers no kind of machine that the factory has none of, though a first pocket setter is
  now and then a smaller addition than the one that's offered.
- Times are whole seconds.
- A job isn't saved to a file. It's kept only in the browser, which can lose the last minute's changes
  if it's killed.
- Only its row on Operation times says why ticked work is still on the line. The sheet doesn't.
- Only Sewing line says that an arrangement is set aside. Elsewhere the figures are just the automatic
  line's.
- The sheet lists only this style's work before the line, and not the quote's, though the comparison
  leaves both out.
- The comparison with the quote is of two whole lines, whose machines may differ. So an added detail
  can be said to take less work.
- A move by hand has no Undo. If no other move takes it back, discard the arrangement.

## The rules, and how they're kept

The rules are in site/src/rules, which has no vars or views. The state is in site/src/job.stet.

The proofs cover the rules, and stop at the page. It's only tested that a field stores what was typed,
that the page gives the rules the right job and start date, and that it rounds, words and shows their
answers rightly. Nor is it proved that the rules always give an answer, and never crash or hang.

**Proved** for every line that a figure can come from, whether it was balanced, arranged by hand or
loaded from storage (line.stet):

- Every operation that the style requires is assigned exactly once, to a station or to before the
  line, and no other is.
- No operation at a station comes before one that it depends on, and none that's done before the line
  depends on one at a station.
- Each station's machine can do its operations, and the stations together need no more operators,
  or machines of any kind, than the factory has.

Those three are checked whenever a line is made. What's proved is that the check accepts exactly the
lines that keep them, and that there's no other way to make a line. It takes the tables of
operations, machines and dependencies as they're written, and those are only tested.

It's also proved that an operation is done before the line just if it's ticked, the style has it, and
all that it waits for in that style is done before the line too (before.stet). Such work is at no
station, so it takes none of the line's minutes, operators or machines. The cost still pays every
operator that you entered.

**Proved** of every estimate, on any line (estimate.stet):

- The minutes per shirt add up the line's operations, at the factory's own times where it has any.
- The shirts a day are exactly the most that the slowest station can make at the efficiency, in the
  shift less all its breaks, and in no more than eight hours.
- The days are the fewest in which the line can fill and then make the whole order at that rate, with
  each learning day doing only its share. Filling is rounded up to a minute. No station has to work
  through a break or do overtime to finish in those days.
- The cost is the time to fill and make the order, for all the operators, rounded up to a cent. A
  learning day's hours cost as much as any other's. Only the part of the last day that's used is
  counted. A shirt's share is to the nearest tenth of a cent.
- With no learning days, the days and the cost are those of full pace from the first morning.

**Proved** of the dates, for any estimate, start and holidays:

- Working days are counted exactly, however the holidays overlap. An order of 20 working days ends on
  the 20th working day from its start, and so on (workdays.stet).
- An order is found to be on time just if all of it is sewn in the working days up to the due date,
  and so just if sewing ends by then. The shirts sewn by then follow the plan's rule. The latest start
  is a working day that leaves just the days needed (deadline.stet).
- The days to spare, or the days late, are the working days between the last day and the due date.
  For sewing that would end after the year 9999, that number is only tested (deadline.stet).
- The days' shirts add up to exactly the order, counting those that the plan leaves out. No day has
  more than any station can make in a normal shift less its breaks. The days that are picked for the
  plan are the first 60 and the last, each with its right date, shirts and total (plan.stet). Putting
  them in order with the holidays, the due date and the count left out is only tested, as is marking
  the learning days.
- A late order is offered the fewest extra operators that pass a trial, and gets no offer only if no
  total up to 200 passes (hiring.stet). The trial asks whether the job would then be on time. That it
  answers rightly, and so that pressing the offer meets the date and changes nothing else, is only
  tested.

**Proved** of what goes into an estimate, and what's listed from it:

- A style's estimate is for that style, and for the job's own factory, shift and order, whether its
  line is automatic or arranged by hand. If there's a line, there's an estimate, unless the shift
  has no time for one shirt (inquiry.stet).
- A line that's too big for the factory is refused with a full list of the operators and machines
  that it lacks (line.stet, estimate.stet). That one press of "Add" then gives a line is only tested.
- If the factory has none of something on that list, the answer is "can't make" (obstacle.stet).
- A line that's said to be arranged by hand has the machines and operations that were saved for
  that style (inquiry.stet).
- Arranging lines by hand never changes a tile's gain or loss, or whether it has one (effect.stet).
  That the figure is the right one is only tested.
- Sharing out the operators leaves an arrangement's machines and operations as they are
  (arrange.stet).
- The stations that are found to be slowest are just those that none is slower than (pace.stet).
- The list of machines needed has each kind that the line uses, with its count, and no other
  (bulletin.stet).
- The list behind Operation times and the CSV has the line's operations in order, each with its
  station and machine. Work that's done before the line is in it once, with no station
  (bulletin.stet). Where that work is listed, and each row's steps and seconds, are only tested.
- An operation is found to have an example time just if the factory has no time for it on its
  station's machine, or one that equals the example (bulletin.stet). Counting those, and what the
  sheet says of them, are only tested.
- Some choice is found to differ from the quote just if the two are different shirts, and the same
  ones are found against any two quotes that are the same shirt. Against a quote with no pockets, a
  pocket's shape is among them just if it isn't Patch (choice.stet). Which of the other choices are
  found, and how they're all worded, are only tested.
- Entering a time, a count or a tick changes that one alone. Adding a break keeps the others, and so
  does adding a holiday, if there's room for it.
- Undo and Redo keep all that's needed to put the job back as it was (inquiry.stet). That they're
  offered is only tested.

**Only tested:**

- Which operations each style calls for, and what each waits for. All 1,728 styles are compared with
  a second account, in tailor.tests, so a change to the tables has to be made there too. That
  catches a slip, but neither account has been checked by a factory. It's proved only that no
  dependencies form a circle. Each operation's machine, and each part's total time, are tested too.
- That there's an automatic line whenever one in the operations' listed order fits the factory, and
  that it's the fastest of those. It's compared with plain models. A line in another order may be
  faster, or may fit a smaller factory.
- The comparison with the quote, such as what a second pocket adds. Its two estimates are proved, but
  the differences between them aren't.
- That the page says "can't make" just if the factory has none at all of something that the shirt
  needs. Otherwise it says that the automatic line is too big.
- That a move by hand is made as asked unless it breaks a rule, and that a saved arrangement is used
  for as long as it fits the factory. One that's in use can always be discarded.
- That on a balanced line, a second pocket never raises the output, and another operator or machine
  never lowers it.
- That a simulated line finishes within the promised days.
- That a tile is marked late just if pressing it shows a late order, and whether the quote is said to
  be late.
- That the sheet names all the work that's done before the line, that ticking more never slows a
  balanced line, and that the page says no work is left just if all of the style's is ticked.
- That with nothing ticked the figures are as they were, and that a job that was saved before there
  were ticks, or holidays, learning days and a due date, still opens.
- That a date is kept or refused as it should be, that Undo and Redo are in sight, and that a click
  just after an entry isn't lost. These are tested in Chromium, and in no other browser. For Print,
  it's tested that the click lands and the sheet is up to date, but not what the printer is sent.
- The advice, the sheet's table of workstations, the CSV file, and all that the page draws and says.

**Checked as the page runs:** a number that's typed or loaded has to be in its range, and a holiday
can't end before it begins.

It's tested that the sheet alone is printed, and fits a page's width. Where its pages break isn't.

## Stet's parts

The page uses the starter's look, icons, tabs, toasts, tooltips, extra/data_table and extra/sortable.
It leaves out extra/zoomable, since the sketch fits its frame and the tiles are its close-ups, and
extra/undo, since each step that discards an arrangement, the times or the whole job offers Undo in a
toast.
