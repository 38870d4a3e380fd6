# Cushions Into a Bed

In many camper vans, the same cushions are the seats by day and the mattress by night. This page
helps you to plan them before you order new foam. It shows the day and the night side by side, so a
change to a cushion in one shows up in the other, along with any gap, step or join under a sleeper's
hips. It then gives you the evening's steps, the foam sizes and the fabric to buy.

It runs in the browser with no server. It's written in Stet, whose pages are experimental, and it
has only been tried in Chromium.

## Starting it

You need Stet, and Node 22.15 or later. Run this in the project's folder, and then open
http://127.0.0.1:8080.

    stet run --watch

To publish the page, run `stet release`, which writes the site to site/dist.

## An example, from the opening van to an order

The page opens on a van whose old cushions make good seats and a poor bed. If it shows a plan of
your own instead, press **Plan** and choose **Start from two benches with old cushions**. Day says
"The seats are comfortable", but Night lists three faults, each with a button that mends it.

1. Night says "There's a gap of 12 × 30 cm in the bed." Press **Make Infill (E) 60 cm long**.
2. It says "The top is uneven by 2 cm: Left back (D) is 2 cm low." Press **Make Left back (D) 12 cm
   thick**. Night now says "The bed passes".
3. It still says "Alan's hips are on a join, across Left seat (B) and Left back (D)." Press **Move
   Alan 8 cm over**. It now says "No join is under anyone's hips", and the plan is ready.
4. Press **Evening**. It says "Every evening, in 5 steps", and **Make the bed** acts them out.
5. Press **Order**. It asks for 5 pieces of foam, 8.4 m of fabric from a roll 140 cm wide, and 7.6 m
   of zip. The foam is 12 cm thick, and comes to 411 litres. Two pieces are 190 × 60 cm, and the
   others are 190 × 30, 130 × 30 and 60 × 30 cm. Press **Copy the order** to paste it into an email.

## Planning your own van

The Plan menu has other starting points, such as an empty van, and it saves or opens a file. Then go
through the four stages at the top of the page.

1. In **Van**, draw the seats, backrests, cupboards and sleeping platform, and measure the lockers.
2. In **Cushions**, draw, cut, drag, resize and stow them in either view, or type their sizes.
   What's wrong is marked on the drawing and listed below it. The arrow keys nudge by 1 cm, or by 10
   with Shift. R turns a cushion, Enter goes to its details and Escape calls a drag off. To have the
   page offer you a plan, press **Rearrange my cushions** or **Design new cushions**.
3. In **Evening**, follow the steps that make the bed.
4. In **Order**, copy or print the foam sizes, the fabric and the panels to cut.

## What is proved, and what is only tested

What's proved holds for every plan, and what's tested has held for the plans that were tried. This
command checks both:

    stet prove && stet test --scripts

The proofs are about the code in site/src/rules, and about how the page changes the plan. They don't
rule out a panic, which is when the code stops with an error and gives no answer. Only tests check
that the page gives the rules the right plan, and shows what they answer. The same goes for a few
one-line helpers that the claims share with the code, such as the one for a rectangle's middle.

What's in bold here is proved, and so is what follows it, unless that's said to be tested.

- **Every cushion appears exactly once in each view, with the same dimensions,** whichever way up it
  lies. A test reads both views back.
- **The bed passes just when it keeps to [its rules](#the-bed) at every point,** and the boards go
  under just those parts of it that have no bench. The size and place that are shown for each fault
  are only tested.
- **Stowed cushions are said to fit only if they do.** A search proposes a packing, which is checked
  on every call. One that passes has each cushion at full size, inside the walls and clear of the
  others. Four cushions or fewer are refused only if they have more volume than the locker, or can't
  be packed square to its walls. With more, it's only tested that the search packs any cushions in
  one pile, and equal ones in rows of piles.
- **The verdicts are told truly.** The page says that the bed passes, that what's stowed fits, that
  the seats are comfortable or that the plan isn't ready just when the rules say so. That includes
  the choice of each seat's own backrest. The words of each finding are only tested.
- **A cushion is said to be out of place just when it is.** Which fault is named, the area that's
  marked and how far it sticks out are only tested.
- **A join under the hips is found just when there is one.** Sleepers fail their check whenever two
  overlap, and never just for touching. Where the hips come, and who is named, are only tested.
- **Every plan keeps to [its lockers' times](#when-a-locker-is-free),** and so does each offer, mend
  and new cushion. A change to a locker moves no cushion, and is refused just when it would shut one
  out. Which lockers are shown, and that a free one is found and used, are only tested.
- **A cushion is lost only in [the ways that are listed](#editing-and-saving).** Deleting anything
  else keeps every cushion at its size, and a file or an example replaces your own plan only after
  you've said yes. Undo, the question's wording and telling your plan from an unchanged example are
  only tested.
- **A drag or a nudge that moves a cushion changes nothing else about the cushions.** The halves of
  a cut one add up to it, and take just its place in each view, unless one would stand on the other.
- **If the bed, the seats or a view's storage passes, it still does after a mend,** as each is tried
  on a copy first. A mend never changes the limits, the van or the lockers. That it helps is only
  tested.
- **The evening's steps leave every cushion in its place for the night.** None is lifted while
  another stands on it, put down where another is in the way, or left in the way of the boards. That
  holds unless cushions overlap at night, and so for every bed that passes. [The rest of the
  evening](#the-evening) is only tested, mostly by acting the steps out.
- **Every panel can be cut from the length of fabric that's given,** with no overlap, and none is
  turned on a fabric that has a direction. Which panels a cover needs is only tested.
- **Every offer is ready, and changes nothing but your cushions,** as each is checked before it's
  offered. There are at most three, in order of cushions and then moves, and no two have the same
  sizes in the same places at night. A rearrangement changes only places at night. A design has no
  cushion too small, bare place too wide or back too tall for [its rules](#designing), and has your
  foam on the highest bench. A ready plan passes as its own offer. That the searches find anything
  is only tested, as is all else that's said of them below. A slow model checks Rearrange's exact
  beds in small vans.
- **Asking for offers, or leaving them, saves nothing.** An offer is taken only if it differs from
  your plan as it is now in nothing but the cushions, and a rearrangement only if it has your
  cushions. It's only tested that any other change stops it being taken, that you get the plan that
  was drawn, and that one Undo brings back what you had.

Everything else is only tested, such as the foam and zip amounts, the words of the steps and which
control a tap or a click reaches.

## The rules and limits in detail

The floor, the platform and every cushion are rectangles, square to the van. Measures are in
centimetres, to one decimal, and a plan can have up to 26 cushions. You choose the limits for gaps,
height difference, foam and the seats. Their first values are only rules of thumb.

### When a plan is ready

A plan is ready unless the bed, the seats, the storage in either view or a sleeper fails a check. A
plan that fails can still be edited, but the page warns "This plan isn't ready", and that heads the
copied order.

A plan with no seats or no sleepers can be ready, with that part shown as not checked. With no
sleepers, only Night says so. An offer still "passes every check", and the order has no warning.

### Where a cushion can be

A cushion that's out of place fails the seats by day, or the bed at night.

- Any cushion is out of place if it overlaps another, or goes through a wall or a cupboard that's in
  its way. Wherever a cupboard is under a bench, or under the boards at night, and is no higher than
  that, it's in no cushion's way. Elsewhere it's in the way, however low. It holds nothing up.
- A flat cushion is out of place if it isn't held up. It may overhang by the gap limit, so one
  that's no wider than the limit only has to rest on something at one point.
- A standing cushion is out of place if it's in no backrest, is on the bed at night, would topple or
  sticks out. It stands on any flat cushions under it, or else on any benches, or else on the floor,
  and would topple if they're all to one side of its middle.
- It sticks out, by day or by night, if a stretch of its face that's longer than the gap limit is
  over no seat and in no backrest. It's enough for part of its thickness to be over one. Each such
  stretch is a finding of its own.
- Cushions in use aren't stacked in any other way. So a back that's made in two tiers can't pass,
  and cutting a back lengthways leaves its second half to be placed.

### The bed

The bed passes when it has no gap, is level, has enough foam and has no cushion out of place. The
platform also has to be wider than the gap limit, so a bare platform never passes.

- A gap is a bare place that's wider than the gap limit in both directions.
- The bed is level if its highest and lowest points differ by no more than your limit. Each
  cushion's top is measured from the bench or the boards that are under it.
- Where the bed lies over a bench, its base is that bench's top, whether that's higher or lower than
  the platform. Where benches overlap, the highest counts. The rest of the bed is boards, at the
  platform's height, and that includes a slot between two benches, however narrow. So a bed that's
  wholly on benches has no platform to set up. Boards that are laid on top of a bench have to be
  counted in that bench's height, which then counts by day too.
- Once a cushion on the bed reaches more than the gap limit beyond the platform on any side, all of
  it that's over a bench is measured too. A cushion that's wholly off the platform isn't measured.
- "Least foam" is one limit, for the seats and for each cushion that lies on any part of the bed.
  Exactly the limit passes. The page doesn't offer to level the bed by cutting foam to less.

### The sleepers

The sleepers have a check of their own, which doesn't stop the bed from passing. Once it has
cushions on it, each has to be wholly on the bed, with a cushion under their hips and no join there.

- Hips are 36 × 30 cm, centred 48% of the way from the crown to the feet. A join is under them if a
  cushion's edge runs there, other than at the edge of the bed.
- A body is 46 cm wide from crown to feet. Two may touch, but if they overlap then someone won't
  sleep well, even with no cushions on the bed yet.

### The seats

A seat is comfortable if it's covered and level, and within your limits for depth, height and foam,
and its backrest is filled and high enough. site/src/rules/comfort.stet states this in full.

- Its height is measured from the highest bench at each point, leaving out a rim as wide as the gap
  limit, but never the whole seat.
- Its depth is measured from its own backrest. That's the one within 15 cm that runs along most of
  it, and any in line with that. A backrest that's off the seat, and as near to a seat on its far
  side, could be that other seat's. It counts only if there's no other, and then the nearest does.
- A seat that has no back cushion is held to the least depth both ways, and to no greatest depth.
- A cushion that stands across a backrest, as in a corner, helps to fill it but isn't measured,
  however low it is.

### What fits a locker

Stowed foam isn't squeezed, folded or put in at a slant, and a locker's opening is as large as its
inside. With five cushions or more in one locker, the search can miss a packing, and the page then
says that no way was found.

### When a locker is free

A locker is free for cushions day and night, by day only or at night only. A new one is free day and
night, and so is any in a plan that was saved before there was a choice.

- When it isn't free it holds nothing, so a cushion can't be left in a day-only locker overnight.
  That time's view leaves it out, and so does a cushion's list of places. The evening's picture runs
  from day to night, and shows every locker.
- A time can't be taken from a locker while a cushion is stowed there then, just as a locker that's
  in use can't be deleted. That choice is disabled, and the panel names the cushions to take out.
- A new cushion that has no place in the other view goes in the first locker that's free then, or in
  the middle of the bed if none is.

### Editing and saving

- One plan is kept in the browser, so the page asks before a file or an example replaces yours. A
  file is checked as it's read, and is refused if it has a cushion twice, or in a locker that isn't
  there or isn't free.
- The last 200 changes can be undone, until the page is left or reloaded, or another tab changes the
  plan.
- A cushion leaves the plan only if you delete it, take a design, open a file or an example, press
  Undo or Redo, or change the plan in another tab.
- A smaller floor moves and trims the platform and the fittings to fit it, and moves the cushions,
  with no warning. Making it larger again doesn't put them back, and only Undo does.
- A mend may leave a join under someone's hips. A press on a mend first saves what's being typed,
  and if that changes the mend or does away with it, none is made.
- A touch that begins on a drawing presses no control that comes up under it, and nor does the rest
  of a double tap. The next tap works as usual.

### The evening

The lockers are emptied and filled before the boards go in, and the boards are in before anything is
laid on them. They can go in under a cushion that overhangs them, unless they're higher than its
underside. No cushion is moved twice, and one is only slid if its path is clear and has something
under it. The picture shows the boards in their places, and each cushion on the highest thing under
it.

A locker has a size but no place in the van. So the steps don't allow for getting one open, for a
cushion that lies on its lid, or for repacking it. The dinette's first step, for example, fetches
from under a bench that still has its cushions on.

### The order

A cover is a box of six panels. Nothing is allowed for pattern matching, shrinkage or piping, and a
shorter layout on the roll may exist. A panel that's too wide for the roll is pieced the long way,
so a mattress of 190 × 140 × 10 cm takes 7.8 m of a 140 cm roll, where about 6 m would do with the
seams across. The order doesn't mention that.

### Offers

Rearrange and Design each offer up to three plans. Those with the fewest cushions come first, then
those that move the fewest, and then those with less foam. That ranks the plans that were found, and
a better one may exist. Offers that make the same bed count as one, even if they stow things
differently or leave a gap on the other side of a cushion. The plan that you have may be among them,
and is then marked.

The searches count their work and don't watch the clock, so the same plan always gets the same
offers. The slowest plans that were tried took under a second in Chromium, on a desktop machine.

If no plan is found, the page says so, but never that none exists. It names sleepers who overlap or
hang over the bed, a day view that fails when you're rearranging, new seats that wouldn't be
comfortable, and foam that would be under the least. It says that there's nowhere to stow a cushion
when it finds a plan only with a larger locker that's free day and night.

### Rearranging

"Rearrange my cushions" changes only where cushions go at night. Each is laid on the bed either way
round, or is stowed or left where it is by day, as far as the lockers' times allow. A cushion that's
moved onto the bed never overhangs it, unless the offer is the plan that you have.

- A plan that's ready always gets an offer, which may be itself.
- With eight cushions or fewer, it never misses a ready plan that covers the bed exactly, and its
  first offer moves no more than any such plan does. It may miss a bed that has gaps within your
  limit, and any bed if you have more than eight.
- A bed that's found is never refused for storage if it only needs cushions to stay where they're
  stowed at night now, and they pass the page's check there. If no bed is found at first, a shorter
  search tries again with only the cushions that aren't stowed.

### Designing

"Design new cushions" makes a whole new set, from foam of a thickness that you choose. That's 12 cm
again whenever the page is opened. Taking a design replaces your cushions without asking first, and
only Undo can bring them back. Design may miss a plan, or one with fewer cushions. This is what it
tries.

- Each bench has one cushion of its own size, and each backrest is filled from end to end. Where two
  overlap, either may have the corner. A back stands against the far side of its backrest, or flush
  with the near side if the seat needs that. It rises no more than 20 cm above its backrest's least
  height.
- The seats stay where they are at night, but for any with an edge under someone's hips, and up to
  three more. One that stays may reach beyond the bed, if its bench does.
- What's left of the bed is parted into rectangles. Each is filled with strips, which all run along
  it or all run across it. A strip is seats, backs and an infill, laid end to end. That may take up
  to six infills and cuts across a back.
- What has to be stowed is then cut to suit the three largest lockers that are free at that time. An
  infill may be cut both ways, but not under anyone's hips. A back is only cut to shorter lengths,
  and a seat is never cut.
- The highest bench has the chosen thickness, and other cushions differ only to level the bed. It's
  exactly level, unless that would take foam just under your least, and the least is within your
  limit for height difference. A back that isn't slept on has the chosen thickness, so two parts of
  one backrest may differ in thickness, and in height too.

#### What a design may leave bare

No cushion in a design is under 10 cm long or wide, so a place that's narrower than that gets none.
Such a place has to be within the gap limit, whether it's on a bench, a backrest or the bed. On the
bed, it has to be a slot that the seats leave, and it stays bare only if that takes fewer cushions
than any plan that was found to cover it. Nothing else on the bed is left bare.

So a bench that stops a few centimetres short of the bed's edge can leave too much to stay bare and
too little to fill. Design then has to move that seat. It may find nothing, or blame storage when
the real trouble is a size, as it also can for a bed that's 1 cm shorter than its benches.

## The code

The style sheets are in site/styles, and the rest is in site/src.

- rules/ has plain types and functions, with their claims and tests. There bed_rule, comfort and
  clearance state the rules that bed, seating and evening are proved to follow.
- rules/offers/ has the two searches, which run in a worker and begin at answer.stet. Each `search`
  in rearranging and designing lists its passes. Read effort.stet before you change a cost.
- state/ has the vars, and views/ draws them. app.stet has the claims that cover every handler, and
  the page's tests are beside it.
- testing/ has the helpers that tests share, with a file for each kind.

The rules' tests run as native code, and the scripts in test/ and slow/ run them again as the
JavaScript that people get. The one in slow/ has to be run by hand.

The page uses Stet's look, icons, tabs, menus, dialog, toasts, shortcuts, undo and data_table. It
leaves these parts out:

- zoomable and gestures pan a picture by dragging, and here a drag moves a cushion.
- panes would let the two views differ in scale, and they're meant to be compared.
- sortable puts lists in order, and nothing here has an order to choose.
- uploads is a queue for sending files. The one file that's read here is chosen from a menu item.
- dialog's sheet would block the drawing that a phone's details panel has to leave in reach.
- tooltips would only repeat the buttons' labels.
