# Shirt Style and Sewing Line

A buyer asks a Bangladeshi factory what a second pocket would really cost. This page answers for the
merchandiser, who handles the buyer's order. You choose a shirt's collar, front, cuffs, pockets and
seams, which together are its **style**. The page redraws the sketch, and compares that style with
**the quote**, which is the style that the buyer already has a price for.

Each detail calls for some **operations**, such as hemming a pocket, and each of those has a machine
and a time. The page groups them into **stations**, where one or more operators do the same few
operations. Every shirt passes along the row of stations, which is the **line**, so the slowest
station sets the shirts a day. Nothing comes off until the first shirt has been through them all,
and that wait is called **filling the line**.

The page runs in the browser, with no server, and saves all that you enter there, as one **job**.

## Answer a buyer's question

The page is written in Stet, whose pages are experimental. Run this in the project's folder, and
open http://127.0.0.1:8080.

    stet run --watch

A first visit shows the example, and "Start over" goes back to it. It has an order for 12,000
shirts, a factory with 42 operators, and a quote with one pocket.

1. On **Shirt**, press the tile "One", under Pockets. That's the quote, and the main answer, beside
   the sketch, says "This shirt costs $1.174 to sew." The tile "Two" says "−46 a day".
2. Press "Two". The answer is "A second pocket adds 9.0¢ a shirt." A shirt takes 21.88 minutes of
   work instead of 20.32, and the line makes 600 a day instead of 646.
3. **Sewing line** shows why. Station 13 is the slowest, since its 5 operators share 186 seconds of
   work, and so finish a shirt every 37.2 seconds.
4. On **Order**, set Sewing starts to March 1, 2027, and Sewing due to March 22, 2027, pressing
   Enter after each. The page says "The order is 2 working days late", and that the quote would be
   on time.
5. Press "Add 2 operators to meet the date". The line now makes 637 a day, and the order is on time.
   In this larger factory, the second pocket adds 10.7¢ a shirt.
6. Press "See the style sheet", and then "Print". On a phone, open the tab **Style sheet** instead.
   The sheet gives the buyer 19 working days, $1.247 a shirt and $14,968 for the order.

**The times that come with the page weren't measured.** Before you quote a real price, enter your
own on **Operation times**, your operators and machines on **Factory**, and your shift and the cost
of an operator's day on **Order**.

## Rules that must always hold

The first three are from the brief, SPEC.md.

1. Every operation that the style requires is assigned exactly once, to a station or to before the
   line, and never comes before one that it depends on.
2. No station needs a machine that the factory lacks.
3. The promised output always allows for the breaks that were entered and the slowest station's
   pace. No day has more shirts than that station can make in a normal shift less its breaks.
4. The days' shirts add up to exactly the order.
5. The page says "on time" just if the whole order is sewn by the due date, on working days alone.
6. Work that's done before the line takes none of the line's time, operators or machines, and the
   sheet names all of it.
7. A date that you entered stays until you enter another, clear it or discard the job, and a refused
   entry changes nothing.
8. A job that was saved by an earlier version of the page still opens.

## How each part works, and its limits

The limits are listed at the end of each subject. They're settled, apart from three that are marked
as open.

### The line

A station has one kind of machine and up to four operations. Each of its operators has a machine,
and does all of those operations on a share of the shirts. Shirts move one at a time.

The page makes an **automatic line**, which is the fastest that the factory can staff with the
operations in their listed order. Sewing line has a bar for each station, with the slowest in red,
and pointing at a bar shows its work on the sketch. Its **advice** offers the smallest addition of
operators and machines that would speed the line up.

You can also drag operations between stations, or split one, and that makes an **arrangement** by
hand. A move that would break a rule is refused, with the reason. While an arrangement doesn't fit
the factory, it's set aside and the automatic line is used. It's kept until you discard it or make
another. One that's in use can always be discarded, even if the shift has no time for a shirt.

- Keeping to the listed order means that an added pocket can never look faster by luck, but other
  orders can do better. In the example factory, one makes 669 one-pocket shirts a day and not 646,
  and another needs 13 operators and not 14. So a detail's cost depends partly on that order.
- The advice offers no kind of machine that the factory has none of, though a first pocket setter is
  now and then a smaller addition than the one that's offered.
- Only Sewing line says that an arrangement is set aside.
- A move by hand has no Undo. If no other move takes it back, discard the arrangement.
- **Open:** now and then there's no advice, though an addition would help. At 50% efficiency, the
  example makes 164 a day with 22 operators and gets no advice, though 24 would make 193.

### The quote and the tiles

The quote is a style, and not a frozen price, so it's worked out for the same factory, order and
dates. What's new since the quote is amber, and "Make this the quote" makes the chosen style the
quote. If either line was arranged by hand, the comparison says so, and doesn't put its cost down to
a pocket. Two quotes that are the same shirt give the same comparison, so against one with no
pockets, a pocket's shape is named just if it isn't Patch.

Each tile says how many shirts a day it would gain or lose, always comparing the two styles'
automatic lines. If either has none, the tile gives the shirts a day that pressing it would show,
with no sign, or says why there are none.

- The comparison is of two whole lines, whose machines may differ. So an added detail can be said to
  take less work.

### Times, the shift and the cost

A normal shift has at most eight hours of work, and overtime is never counted on. The **efficiency**
is how fast people really work, as a share of the pace of the listed times. Rework isn't allowed
for, other than by that.

A new style starts slowly, so you can enter up to 10 **learning days**, as whole percentages from 10
to 100, for the first working days in order. Such a day does that share of a full day's work,
filling the line included, but its hours cost as much as any day's. "Shirts a day" and the tiles'
gains stay at full pace.

The order's days include filling the line. The cost is the line's time, for all of its operators,
even any who have no station. It leaves out cloth, trims, cutting, final pressing and packing.

A time of yours counts only if it's for the machine that does the work. One for a machine that the
line passes over stays in its row, marked as not used.

- **No factory has checked the operations,** their order or their times.
- Times are whole seconds.
- Only the used part of the last day is charged. The example costs $15,166, where 21 whole days
  would be $15,876.
- **Open:** on a phone, a card on Operation times shows its step, station, earlier steps and seconds
  as bare numbers.

### Work done before the line

Some work, such as fusing a stiff lining to the collar, may be done in the cutting room. To say so,
**tick** "Done before the line" on Operation times, which you can do even when the style has no
line. The ticks are saved with the job, and shared by the quote and every style. "Start over" clears
them, and resetting the times doesn't.

Such work has no station. It's left out of the minutes per shirt, the filling and the count of
example times, and the line is made without it. It keeps its row and its step on Operation times and
in the CSV file, with "before" for its station. The row has its own machine, or the plain lockstitch
machine if that would have to stand in. Unticking puts the work back, with any time of yours.

A ticked operation stays on the line for as long as something that it waits for in this style does,
and its row says what. The tick is kept, and counts as soon as that work is done before the line
too. An arrangement is set aside while the ticks leave other work on the line than it was made for.
If all of a style's work is ticked, it has no line, no figures and no sheet, and the page says why.

- Only its row on Operation times says why ticked work is still on the line. The sheet doesn't.
- The sheet lists only this style's work before the line, and not the quote's, though the comparison
  leaves both out.

### Dates

A **working day** is neither a Friday nor in a holiday. Nothing is sewn or charged on other days,
and a start on one moves to the next working day. Until you enter a start, its field is blank, and
Order says that sewing starts today, whichever day that is. A start that you pick or type is kept,
today included. Only a Clear button removes the start or the due date.

The page knows only the holidays that you enter. There's room for 20, each with a name, a first day
and a last day, both included, and they may overlap. A last day before the first is refused,
whichever of the two was changed, so to move a holiday later, change its last day first.

The due date is optional, and sewing may end on that day. The main answer and the sheet give the
working days to spare, or the working days late and the shirts sewn by then. They give the latest
start that meets the date, even if it has passed, and say so if just one of this style and the quote
is late. A style with no figures is neither late nor on time.

A tile that isn't chosen is marked "late" just if pressing it would show a late order. Unlike its
gain, that goes by the style's arrangement, if it has one in use. A late order gets an offer of the
fewest extra operators, up to 200 in all, with which it would be on time. That adds no machine and
discards no arrangement. If no number would do, the page says so.

### The style sheet

The sheet has the minutes per shirt, the machines needed, the days to finish and the stations. Above
the stations it lists the work that's done before the line, and says that the minutes and the cost
leave that out. It says how many of the line's times are examples, if any are, and whether the
comparison with the quote rests on others. A time that equals the example counts as one, even if you
measured it.

Its **daily plan** has each working day's date, shirts and total so far. The total is the full days'
work done, less the filling, times the shirts a day, rounded down and kept between 0 and the order.
The plan marks the learning days, the due date, and the holidays between its first day and its last.
Past 60 working days it lists the first 60 and the last, and says how many are left out, if any are.

### Entering numbers and dates

A number field refuses what it can't take with a notice that names the field, its range, and whether
it wants a whole number or dollars and cents. It then shows the value that the figures use.

A date that's picked is taken at once, and one that's typed is taken at Enter, or when you leave the
field. One that doesn't exist, is incomplete or emptied, or hasn't a year of four digits is refused,
with a notice that names the field.

One click both takes what has just been typed and presses its control. The entry waits for the
mouse's button to come up, for three seconds at most, so that nothing moves meanwhile.

- A date is judged as its field shows it. A browser may correct one as it's typed, as when Chromium
  makes month 13 into 12.
- **Open:** a new holiday's mistyped day is refused by the browser's own message, and not by a
  notice.

### Saving and Undo

If the saved job can't be read, the page shows the example and says so, until you change something.

A step that discards an arrangement, the times or the whole job offers **Undo** for ten seconds. If
Undo takes back anything entered since, in any tab, it says so and offers **Redo**. Both can be seen
and pressed at any width. They stay at the foot of the window, with any refusals above them, in a
list that scrolls if it has to. While that list shows, a notice such as "Your changes couldn't be
saved" moves to the top.

- A job isn't saved to a file. It's kept only in the browser, which can lose the last minute's
  changes if it's killed.

## What's proved, and what's only tested

A proof covers every input, and a test covers only those that it tries. In short, the calculations
are proved to keep rules 1 to 6, for the operations as they're listed. That list, rules 7 and 8, and
all that the page draws and says are only tested.

So the proofs stop at the page. It's only tested that a field stores what was typed, that the page
passes on the right job and start date, and that it rounds, words and shows the answers rightly. Nor
is it proved that the calculations always give an answer, and never crash or hang.

### Lines

Rules 1 and 2 are checked whenever a line is made, whether it's automatic, arranged by hand or
loaded from storage. These are proved:

- That check accepts exactly the lines that keep those rules, have stations of one to four
  operations that their machines can do, and need no more operators or machines than there are.
  There's no other way to make a line.
- Work is done before the line just if it's ticked, the style has it, and all that it waits for in
  that style is done before the line too. Such work is at no station, though the cost still pays
  every operator.
- A line that's too big is refused with a full list of what the factory lacks. If the factory has
  none of something on that list, the answer is "can't make".
- A line that's said to be arranged by hand has the machines and operations that were saved for that
  style, and sharing out the operators doesn't change those.
- The stations that are found to be slowest are just those that none is slower than.

These are only tested:

- The tables say which operations each style calls for, on which machines, and what each waits for.
  The check trusts them, and it's proved only that no dependencies form a circle. All 1,728 styles
  are compared with a second account, in tailor.tests.
- There's an automatic line whenever one in the listed order fits, and it's the fastest of those. A
  second pocket never speeds it up, and another operator, machine or tick never slows it.
- "Can't make" and "no work" are said just when they're true, and one press of "Add" gives a factory
  that's too small a line.
- A move by hand is made as asked unless it breaks a rule. An arrangement is used for as long as it
  fits, and otherwise the page gives the right reason.

### Figures

These are proved of the figures for any line:

- The figures are for the style that was asked about, and the job's own factory, shift and order. A
  line always has figures, unless the shift has no time for one shirt.
- The minutes per shirt add up the line's operations, at the factory's own times where it has any.
- The shirts a day are exactly the most that the slowest station can make at the efficiency, in the
  shift less its breaks, and in no more than eight hours.
- The days are the fewest in which the line can fill and then make the order, with each learning day
  doing only its share. Filling is rounded up to a minute. Nobody has to work through a break or do
  overtime.
- The cost is that time for all the operators, with only the used part of the last day, rounded up
  to a cent. A shirt's share is to the nearest tenth of a cent.
- Arranging lines by hand never changes a tile's gain or loss, or whether it has one.
- Some choice is found to differ from the quote just if the two are different shirts, and the same
  ones are found against any two quotes that are the same shirt. Against a quote with no pockets, a
  pocket's shape is among them just if it isn't Patch.

The differences from the quote, such as what a second pocket adds, are only tested. So are a tile's
figure, which of the other choices are listed as changes, the advice, and that a simulated line
finishes in the days promised.

### Days and dates

These are proved:

- Working days are counted exactly, however the holidays overlap.
- The days' shirts, and the finding that an order is on time or late, keep rules 3, 4 and 5.
- The shirts sewn by the due date, the latest start, and the days late or to spare are right, though
  those days are only tested if sewing would end after the year 9999.
- The daily plan picks the first 60 days and the last, each with its right date, shirts and total.
- A late order is offered the fewest extra operators that pass a trial, and gets no offer only if no
  total up to 200 passes.

It's only tested that the trial is right, and so that the offer meets the date and changes nothing
else. The same goes for the tiles' "late" marks, whether the quote is said to be late, and the
plan's order, marks and count of days left out.

### Lists, entries and saving

These are proved:

- The list of machines needed has each kind that the line uses, with its count, and no other.
- The list behind Operation times and the CSV file has the line's operations in order, each with its
  station and machine. Work that's done before the line is in it once, with no station.
- An operation is found to have an example time just if the factory has no time for it on its
  station's machine, or one that equals the example.
- Entering a time, a count or a tick changes that one alone. Adding a break keeps the others, and so
  does adding a holiday, if there's room for it.
- Undo and Redo keep all that's needed to put the job back as it was.

The rest of those lists, the count of example times, the sheet's table of stations and the CSV file
itself are only tested. It's also only tested that the sheet names all the work before the line, and
that Undo is offered. As the page runs, it checks that each number that's typed or loaded is in its
range, and that no holiday ends before it begins.

Typed dates, clicks and layout are tested in Chromium, and in no other browser. It's tested that the
sheet alone is printed, is up to date and fits a page's width, but not where its pages break or what
the printer is sent.

## Working on it

    stet test       # runs the tests, some of which need Chromium
    stet prove      # proves the claims, which state the rules
    stet release    # writes the site to site/dist

All of the code is in site/src.

- rules/ has the calculations and their claims, and no vars or views. Start with line.stet and
  estimate.stet. The sentences that are made from the figures are in rules/wording/.
- job.stet has the saved job, and every way of changing it. Before you change a type that's saved,
  read earlier_jobs.tests.
- app.stet and views/ draw the page. The example above is a test in app.tests.
- The tests share their helpers through rules/samples.tests and views/steps.tests.
- A change to the tables of operations has to be made in rules/tailor.tests too. Keep that file, the
  spec functions and the tests' slow models apart from the code that they check.

The page uses the starter's look, and Stet's icons, tabs, toasts, tooltips, extra/data_table and
extra/sortable. It leaves out extra/zoomable, since the sketch fits its frame and the tiles are its
close-ups, and extra/undo, since each step that discards something offers Undo in a toast.
