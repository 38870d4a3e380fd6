# Reviews

## 2027-01-09, at 1f4dc42

I found two bugs, both in the offers. Neither loses data, and I saw no panic and no long wait.

**What I tried.** I ran Design on 3,000 generated vans of six usual layouts, with lockers of all
three settings. Each offer went through the steps and the order, and was then scrambled and given to
Rearrange. I also tried about 1,500 suggested mends, 2,000 lockers that fit by construction, and 150
plans with many spares and tight lockers. In Chromium I tried odd text in a field, Undo by key, a
second tab, full browser storage, a reload, a locker's setting by keyboard, and 26 cushions, with the
order's print layout. I didn't try a phone or another browser.

Measures are in centimetres, and the limits have their first values. "At 74, 105" means 74 from the
front and 105 from the right wall, and a size is along the van and then across it. Jean is 164 tall,
Alan is 178, and foam is 12 thick. Both bugs were seen on the page.

### Bugs

**1. Rearrange says that there's nowhere to stow cushions which are stowed, and fit.**

- Input: the floor is 270 × 161. The platform is 196 × 161 at 74, 0. The benches are 196 × 66 at
  74, 0 and 196 × 56 at 74, 105. They and the platform are 40 high. The backrests are 196 × 11 at
  74, 0 and at 74, 150, with a least height of 37. One locker is 65 × 60 × 35, at night only, and
  another is 90 × 55 × 25, by day only. Heads are toward the front, with Jean's spine at 34 and
  Alan's at 137. Choose Design, and take offer 1, which has nine cushions. Change C's "From the
  right wall" at night from 66 to 60, and choose Rearrange.
- Right answer: an offer that puts C back. README.md allows a miss with more than eight cushions,
  but then the page shouldn't blame the storage. D to I are in the first locker, and Night says
  "What's stowed fits".
- What it did: "No plan was found. There's nowhere to stow a cushion that's needed." It lists the
  sizes of those same six cushions, and points to adding a locker. Four of the 3,000 vans did this,
  each with nine cushions or more.

**2. Design's first offer can have a back cushion that's 1 cm long.**

- Input: the floor is 315 × 174. The platform is 196 × 132 at 119, 0, and 42 high. The benches are
  65 × 132 at 250, 0 and 131 × 65 at 119, 0, both 40 high. The backrests are 13 × 132 at 302, 0 and
  183 × 13 at 119, 0, with a least height of 25. One locker is 125 × 55 × 40, by day only, and
  another is 80 × 65 × 40, at night only. Heads are toward the front, with Jean's spine at 24 and
  Alan's at 108. Choose Design.
- Right answer: cushions that someone could cover and lean on. No written rule sets a least size,
  but nobody would order this one, and it isn't needed. Offer 3 has as many cushions and moves as
  many, and none of its cushions is under 25 long or wide.
- What it did: offers 1 and 2 each have a back that's 1 long and 42 tall. Once offer 1 is taken, the
  order asks for foam of 42 × 1 × 12 and a zipped cover for it, with no warning, and the evening's
  first step stows it. Of 643 first offers, 22 had a back or an infill under 5 long or wide, and in
  7 it was 1 or less.

### For the owner to decide

Each of these is within what README.md says, but could hurt someone.

- **Should a design fill a slot that's within the gap limit?** In the dinette, make the rear bench
  124 across. The plan is still ready, but all three designs have an infill of 60 × 1 × 12. That
  follows from two accepted rules: a design leaves nothing bare, and a seat is its bench's size.
- **Should a cushion that's propped up beyond the platform fail the bed?** In the dinette, delete
  the kitchen, make the rear bench 41 high, and make the platform 190 long and 20 from the front. At
  night put E, C, D, A and B at 20, 40, 70, 100 and 160. The last 10 cm of B is on that bench, 3 cm
  above the rest, and the limit is 0.5. The bed passes, and the order has no warning.
- **Should taking a design ask first, as opening a file does?** It replaces all your cushions, and
  says that Undo will bring them back. After a reload Undo is disabled, and they're gone. Opening a
  file or an example warns of that, and taking a design doesn't.
- **Is it enough that Rearrange may miss a bed with small gaps?** Measured cushions are seldom exact.
  I trimmed up to 1 cm at a time from the cushions of 671 ready plans, keeping each ready, and
  scrambled their nights. For 27 it said "No plan was found", and one had only four cushions.
- **Should Design blame storage when the bed is a little shorter than its benches?** In the opening
  example, make the platform 189 long. Design offers nothing, and asks for room to stow foam of
  189 × 120 × 12, though at 190 it has three offers with the same locker.

The other gaps that I tried did little harm. Packing missed 4 of the 2,000 loads, each of seven
cushions or more. One mend left a sleeper failing a check, which the page then reports.

## 2027-01-09, second review, at 547d4f9

I found two more bugs. In both, a press reaches a button that the person didn't choose, and the
first deletes their work. I saw no panic and no long wait.

**What I tried.** All of it was on the released page in Chromium.

- Emulated touch screens of ten sizes, with taps, drags, cuts and stowing. I had no real phone.
- A double click on each button of the Cushions and Van lists, and a click elsewhere while a field
  still had typing in it.
- Files that were cut short, empty, reformatted or against the rules, and a damaged saved plan.
- Tight lockers with 5 to 21 spare cushions, where no edit took over 0.2 seconds.
- Design on 940 generated vans, with other limits, thicknesses and fabrics, heads toward any side, up
  to three sleepers, and seats off the bed. For the 506 that had offers I took one, and checked the
  places in the steps' words, the litres and the cutting layout by my own sums. Then I undid its
  night and asked Rearrange, which found a bed each time.

Measures are in centimetres, but screens and taps are in CSS pixels from the top left.

### Bugs

**1. On a phone, one tap on a cushion can delete it, with no message.**

- Input: open the page for the first time on a touch screen of 390 × 800. Without scrolling, tap the
  rear end of Left seat (B) in Day, at 332, 527.
- Right answer: B is selected and its details come up, as they do for a tap on Right seat (A).
  README.md says that editing never loses a cushion, and no Delete button was showing.
- What it did: B went from both views and from the saved plan. The same tap pressed Delete in the
  details that came up under the finger. Undo brings B back, but not after a reload.
- It happened with touches of 0 to 250 ms, and at nine of the ten sizes, from 360 × 640 to
  1024 × 768, once a cushion was scrolled to where Delete comes up. These do the like, each in the
  opening example:
  - At 390 × 800, choose Cut and tap B at 332, 535. B goes from 60 wide to 38, and the other piece,
    of 190 × 22, is deleted.
  - At 360 × 640, choose Van and tap Left bench at 302, 428. The bench is deleted.
  - At 390 × 800, tap a cushion that's at the foot of the screen. That presses Done, so its details
    don't stay up.

**2. A click on one mend can make a different one.**

- Input: in the opening example, with a mouse at 1366 × 900, choose Left back (D) and type 142 for
  its Length, without pressing Enter. Click "Make Infill (E) 60 cm long".
- Right answer: the length is saved, and then either that mend is made or none is. Nobody asked for
  a change of thickness, and it goes into the order.
- What it did: it made the next mend in the list, "Make Left back (D) 12 cm thick". D went from 10
  thick to 12, E stayed 48 long, and there was no message. Typing 60 or 59.5 for E's Length and
  clicking the same button also thickens D.

### For the owner to decide

- **Should Design and the order warn when there are no sleepers?** The empty van starts with none.
  In the dinette, delete Jean and Alan, and choose Design. It says that each plan "passes every
  check", and the order has no warning. With the two put back, offers 1 and 3 have a join under
  Alan's hips. Only Night says "Hips aren't checked".
- **Should Rearrange allow the overhang that the bed's check allows?** In the dinette, make the
  infill 125.5 long. The plan is still ready, but Rearrange says "No plan was found", and suggests
  moving a sleeper or changing a limit or a size.
- **Should a shorter floor move and trim the fittings without a word?** In the dinette, type 170 for
  the floor's length, and then correct it to 270. The platform stays 170 long and at the front, and
  the rear bench stays 100 out of place. Only Undo puts them back.
- **Is it all right to piece a wide cover the long way?** A mattress of 190 × 140 × 10 is given
  7.8 m of fabric, where README.md says that about 6 m would do. The order doesn't mention that.
