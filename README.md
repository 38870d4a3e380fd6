# Cushions Into a Bed

A planner for camper van cushions that have to be the seats by day and the mattress by night. It
shows both arrangements side by side, so that a change to a cushion in one shows up in the other,
along with any gap, step or join under a sleeper's hips. It runs in the browser with no server.

It's written in Stet, whose pages are experimental, and it has only been tried in Chromium.

    stet run --watch    # serves it at http://127.0.0.1:8080, and needs Node 22.15 or later
    stet prove && stet test --scripts
    stet release        # writes the site to site/dist

## Using it

It opens on a van whose old cushions make a poor bed. The Plan menu has other starting points, and
saves or opens a file. One plan is also kept in the browser, so the page asks before it replaces
yours. The last 200 changes can be undone, until the page is left or another tab changes the plan.

1. **Van.** Draw the seats, backrests, cupboards and sleeping platform, measure the storage, and say
   when it's free for cushions.
2. **Cushions.** Draw, cut, drag, resize and stow them in either view. What's wrong is marked on the
   drawing and listed below it, often with a button that mends it. Sizes can be typed too. The
   arrow keys nudge by 1 cm, or 10 with Shift, R turns, Enter goes to the details and Escape calls
   a drag off. Or have the page work it out, with "Rearrange my cushions" or "Design new cushions".
3. **Evening.** Follow the steps that make the bed, or watch them acted out.
4. **Order.** Copy or print the foam sizes, the fabric and the panels to cut.

## The rules, and what's proved

The proofs are about the code in site/src/rules, and about how the page changes the plan. They don't
rule out a panic, which is when the code stops with an error and gives no answer. Only tests check
that the page gives the rules the right plan, and shows what they answer. The same goes for a few
one-line helpers that the claims share with the code, such as the one for a rectangle's middle.

- **Every cushion appears exactly once in each view, with the same dimensions.** It's proved that a
  cushion is either in use once or in exactly one locker, and has the same three measures whichever
  way up it lies. A file that breaks this is refused, by a check as it's read. A test reads both
  views back for generated plans.
- **The bed passes only with no gap or height difference beyond the limits, and no foam under the
  least.** That's proved for every point of the platform, with each cushion's top measured from the
  bench or the boards that are under it. If a cushion on the bed reaches more than the gap limit
  beyond the platform, its top over any bench out there counts too. It's also proved that a bed
  within the limits passes, unless a cushion is out of place or the platform is no wider than the
  gap limit. A bare platform never passes. The size and place that are shown for each gap, step and
  thin cushion are only tested.
- **Stowed cushions must fit their storage.** A search proposes a packing, and it's checked on every
  call. It's proved that one which passes has each cushion at full size, inside the walls and clear
  of the others. A plan whose storage doesn't fit can still be edited, but it fails that check.
  - **Four cushions or fewer that fit a locker are never refused.** It's proved that they're refused
    only if they have more volume than the locker, or can't be packed square to its walls.
  - **With five or more, the search can miss a packing,** and then says that no way was found. Tests
    check that it finds one for any cushions in one pile, and for equal ones in rows of piles.

It's also proved that:

- **No cushion is ever in a locker at a time when it isn't free.** That holds of every plan, and so
  of every offer and after every mend, and a file that breaks it is refused as it's read. A new
  cushion is only given a locker that's free. A change to a locker moves no cushion, and is refused
  just when it would shut one out. That the views and the lists of places leave out the right
  lockers, and that a free one is found and used, are only tested.
- **The verdicts are told truly.** The checks say that the bed passes, that what's stowed fits or
  that the seats are comfortable just when the rules here say so. The warning "This plan isn't
  ready" is given, and heads the copied order, just when the bed, the storage in either view, the
  seats or a sleeper fails a check. So a plan is never ready with foam under the limit in the bed, a
  back cushion sticking out or two sleepers overlapping. The words of each finding are only tested.
- **The page says that a cushion is out of place just when one is.** Any cushion is out of place if
  it overlaps another, or goes through a wall or a cupboard that's in its way. So is a flat one that
  isn't held up. So is a standing one that would topple, sticks out, is in no backrest, or is on the
  bed at night. Which fault is named, the area that's marked and how far it's said to stick out are
  only tested.
- **The seats are called comfortable just when they follow the rule below,** at every point of each
  seat and along each backrest. rules/comfort.stet states it in full.
- **A seat's depth is measured from its own backrest,** which is the one that runs along most of it.
  One that could belong to another seat counts only if there's no other, and then the nearest does.
- **Editing never loses a cushion.** Only deleting it, taking a design, opening a file or an
  example, Undo, Redo or a change in another tab can take it out of the plan. Deleting anything else
  keeps every cushion at its size. That Undo brings back the right plan is only tested.
- **A file or an example replaces your own plan only after you've said yes.** Telling your plan from
  an unchanged example is only tested, and so is the question's wording. Taking a design replaces
  your cushions with no such question.
- **Moving a cushion changes nothing else about the cushions.** A drag or a nudge keeps its size and
  its place in the other view, and leaves the rest alone.
- **If the bed, the seats or a view's storage passes, it still does after a suggested mend.** Each
  mend is tried on a copy of the plan first. It never changes the limits, the van or the lockers.
  The sleepers' check isn't covered, so a mend may leave a join under someone's hips. That it helps
  is only tested.
- **The evening's steps leave every cushion in its place for the night, and no cushion blocks a
  step.** None is lifted while another stands on it, put down where another is in the way, or left
  in the way of the boards. That holds unless cushions overlap at night, and so for every bed that
  passes. It doesn't cover getting a locker open. A test acts the steps out on generated plans, and
  only that test checks these:
  - A slide's path is clear, and has something under it.
  - No cushion is moved twice.
  - The lockers are emptied and filled before the boards go in, and the boards are in before
    anything is laid on them.
- The boards go under just those parts of the bed that have no bench. That the evening's picture
  shows them there, with each cushion on the highest thing under it, is only tested.
- A join is found exactly when a cushion's edge runs under a sleeper's hips, other than at the edge
  of the bed. Where the hips come is only tested.
- The sleepers fail their check whenever two of them overlap, and never just for touching. Who is
  named is only tested.
- The halves of a cut cushion add up to it, and take just its place in each view, unless the cut
  would leave one standing on the other.
- Every panel can be cut from the length of fabric that's given, with no overlap, and none is turned
  on a fabric that has a direction. Which panels a cover needs is only tested, and a shorter layout
  may exist.

The rest is only tested, such as the foam and zip amounts, the words of the steps and which control
a tap or a click reaches. The rules' tests run as native code, and the scripts in test/ and slow/
run them again as the JavaScript that people get.

## Its other rules and limits

The brief doesn't give these.

- A touch that begins on a drawing presses no control that comes up under it, and nor does the rest
  of a double tap. The next tap works as usual.
- A press on a mend first saves what's being typed. If that changes the mend or does away with it,
  none is made.
- A plan with no seats or no sleepers can be ready, with that part shown as not checked. With no
  sleepers, only Night says so. An offer still "passes every check", and the order has no warning.
- A smaller floor moves and trims the platform and the fittings to fit it, and moves the cushions,
  with no warning. Making it larger again doesn't put them back, and only Undo does.
- The floor, the platform and every cushion are rectangles, square to the van. There can be up to 26
  cushions, and measures are in centimetres, to one decimal.
- A gap is a bare place that's wider than the limit in both directions. A cushion may overhang by
  the same amount, so one that's no wider than the limit only has to rest on something at one point.
  The height difference is between the mattress's highest and lowest points.
- Once a cushion on the bed reaches more than the gap limit beyond the platform on any side, all of
  it that's over a bench is measured. A cushion that's wholly off the platform isn't.
- "Least foam" is one limit, for the seats and for each cushion that lies on any part of the bed.
  Exactly the limit passes. The page doesn't offer to level the bed by cutting foam to less.
- Where the bed lies over a bench, its base is that bench's top, whether that's higher or lower than
  the platform. Where benches overlap, the highest counts. The platform's height applies only to the
  rest of the bed, so a bed that's wholly on benches has no platform to set up. Boards that are laid
  on top of a bench have to be counted in that bench's height, which then counts by day too. A slot
  between two benches is part of the platform, however narrow.
- Wherever a cupboard is under a bench, or under the boards at night, and is no higher than that,
  it's in no cushion's way. Elsewhere it's in the way, however low. It holds nothing up.
- A standing cushion stands on any flat ones under it, or else on any benches, or else on the floor.
  It would topple if they're all to one side of its middle. Otherwise cushions in use aren't
  stacked. So a back that's made in two tiers can't pass, and cutting a backrest lengthways leaves
  its second half to be placed.
- A standing cushion sticks out, by day or by night, if a stretch of its face that's longer than the
  gap limit is over no seat and in no backrest. It's enough for part of its thickness to be over
  one. Each such stretch is a finding of its own.
- Stowed foam isn't squeezed, folded or put in at a slant, and a locker's opening is as large as its
  inside. A locker has a size but no place in the van, so the dinette's first step fetches from
  under a bench that still has its cushions on.
- A locker is free for cushions day and night, by day only or at night only. A new one is free day
  and night, and so is any in a plan that was saved before there was a choice.
  - When it isn't free it holds nothing, so a cushion can't be left in a day-only locker overnight.
    That time's view leaves it out, and so does a cushion's list of places. The evening's picture
    runs from day to night, and shows every locker.
  - A time can't be taken from a locker while a cushion is stowed there then, just as one that's in
    use can't be deleted. That choice is disabled, and the panel names the cushions to take out.
  - A new cushion that has no place in the other view goes in the first locker that's free then, or
    in the middle of the bed if none is.
- Hips are 36 × 30 cm, centred 48% of the way from the crown to the feet. A join under them is a
  check of its own, and doesn't stop the bed from passing.
- A body is 46 cm wide from crown to feet. Two may touch, but if they overlap then someone won't
  sleep well, even with no cushions on the bed yet. That doesn't stop the bed from passing either.
- A seat is comfortable if it's covered and level, and within the limits for depth, height and foam,
  and its backrest is filled and high enough. The limits' first values are only rules of thumb.
  - Its height is measured from the highest bench at each point, leaving out a rim as wide as the
    gap limit, but never the whole seat.
  - Its backrest is the one within 15 cm that runs along most of it, and any in line with that. One
    that's off the seat, and as near to a seat on its far side, counts only if there's no other.
  - A seat that has no back cushion is held to the least depth both ways, and to no greatest depth.
  - A cushion that stands across a backrest, as in a corner, helps to fill it but isn't measured,
    however low it is.
- Boards can go in under a cushion that overhangs them, unless they're higher than its underside.
  The steps don't allow for a cushion that lies on a locker's lid, or for repacking a locker.
- A cover is a box of six panels. Nothing is allowed for pattern matching, shrinkage or piping. A
  panel that's too wide for the roll is pieced the long way, so a mattress of 190 × 140 × 10 cm
  takes 7.8 m of a 140 cm roll, where about 6 m would do with the seams across. The order doesn't
  mention that.

## Offers

"Rearrange my cushions" changes only where cushions go at night. Each is laid on the bed either way
round, stowed in any locker that's free at night, or left where it is by day, unless that's a locker
that's free by day only. "Design new cushions" makes a whole new set, from foam of a thickness that
you choose. That's 12 cm again whenever the page is opened. Taking a design doesn't ask first, and
Undo can't bring your old cushions back once the page has been left or reloaded.

The searches only propose plans, and each is checked before it's offered. It's proved that:

- **Every offer is ready,** and has the van, lockers, sleepers, limits and fabric that you had. A
  rearrangement keeps every cushion, with its name, its size and its place by day.
- **No cushion in a design is under 10 cm long or wide,** and a place on the bed is bare only if
  it's within the gap limit, and too narrow for such a cushion. The highest bench has the chosen
  thickness, and no back rises more than 20 cm above its backrest's least height. The names, and
  that other cushions differ in thickness only to level the bed, are only tested.
- **There are at most three,** with the fewest cushions first, and then the fewest moved. That ranks
  the ones that were found, and a better plan may exist. No two have the same sizes lying in the
  same places at night.
- **Asking for offers, or leaving them, saves nothing.** An offer is taken only if it has the van,
  lockers, sleepers, limits and fabric of the plan as it is now, and a rearrangement only if it has
  its cushions. Only tests check that any other change stops it being taken, that you get the plan
  that was drawn, and that one Undo brings back what you had.

A plan that's ready always gets an offer from Rearrange, which may be itself. It's proved that such
a plan passes as an offer, and only tested that the search then proposes one.

That the searches find anything is only tested, and so is the rest of this section. They count their
work and don't watch the clock, so the same plan always gets the same offers. The slowest plans that
were tried took under a second in Chromium, on a desktop machine.

**With eight cushions or fewer, rearranging never misses a ready plan that covers the bed exactly,**
and its first offer moves no more than any such plan does. A test holds it to a model that tries
every place for every cushion, in small vans. It may miss a bed that has gaps within your limit, and
any bed if you have more than eight. A cushion that's moved onto the bed never overhangs it, unless
the offer is the plan that you have.

**A bed that's found is never refused for storage if it only needs cushions to stay where they're
stowed at night now,** and they pass the page's check there. If no bed is found at first, a shorter
search tries again with only the cushions that aren't stowed.

**Designing may miss a plan, or one with fewer cushions.** This is what it tries:

- Each bench has one cushion of its own size, and each backrest is filled from end to end. Where two
  overlap, either may have the corner. A back stands against the far side of its backrest, or flush
  with the near side if the seat needs that. Any part of a bench or a backrest that would need a
  cushion under 10 cm gets none, which passes only within the gap limit.
- The seats stay where they are at night, but for any with an edge under someone's hips, and up to
  three more. One that stays may reach beyond the bed, if its bench does.
- What's left of the bed is parted into rectangles. Each is filled with strips, which all run along
  it or all run across it. A strip is seats, backs and an infill, laid end to end. That may take up
  to six infills and cuts across a back.
- A slot that the seats leave in the bed, under 10 cm wide and within the gap limit, stays bare if
  that takes fewer cushions than any plan that was found to cover it. Nothing else on the bed does.
  So a bench that stops 5 cm short of the bed's edge has its seat moved, or there may be no offer.
- What has to be stowed is then cut to suit the three largest lockers that are free at that time. An
  infill may be cut both ways, but not under anyone's hips. A back is only cut to shorter lengths,
  and a seat is never cut.
- The bed is exactly level, unless that would take foam just under your least, and the least is
  within your limit for height difference. A back that isn't slept on has the chosen thickness, so
  two parts of one backrest may differ in thickness, and in height too.

Offers that make the same bed count as one, even if they stow things differently or leave a gap on
the other side of a cushion. Of two that rank alike, the one with less foam comes first. The plan
that you have may be among them, and is then marked.

If none is found, the page says so, but never that none exists. It names sleepers who overlap or
hang over the bed, a day view that fails when you're rearranging, new seats that wouldn't be
comfortable, and foam that would be under the least. It says that there's nowhere to stow a cushion
when it finds a plan only with a larger locker that's free day and night. So Design can blame
storage when the real trouble is a size, such as a bed that's 1 cm shorter than its benches.

## The code

site/src/rules has plain types and functions, with the claims. Its offers/ has the two searches,
which run in a worker and begin at answer.stet. site/src/state has the vars, site/src/views draws
them, and site/styles has the style sheets. Page tests are in site/src. app.stet has the claims that
cover every handler.

It uses Stet's look, icons, tabs, menus, dialog, toasts, shortcuts, undo and data_table. It leaves
these:

- zoomable and gestures pan a picture by dragging, and here a drag moves a cushion.
- panes would let the two views differ in scale, and they're meant to be compared.
- sortable puts lists in order, and nothing here has an order to choose.
- uploads is a queue for sending files. The one file that's read here is chosen from a menu item.
- dialog's sheet would block the drawing that a phone's details panel has to leave in reach.
- tooltips would only repeat the buttons' labels.
