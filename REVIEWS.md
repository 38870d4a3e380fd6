# Reviews

## 2027-01-09, at 1f4dc42

I found two bugs, both in the offers. Neither loses data, and I saw no panic and no long wait.

**What I tried.** I ran Design on 3,000 generated vans of six usual layouts, with lockers of all
three settings. Each offer went through the steps and the order, and was then scrambled and given to
Rearrange. I also tried about 1,500 suggested mends, 2,000 lockers that fit by construction, and 150
plans with many spares and tight lockers. In Chromium I tried odd text in a field, Undo by key, a
second tab, full browser storage, a reload, a locker's setting by keyboard, and 26 cushions, with the
order's print layout. I didn't try a phone or another browser.

Measures are in centimetres, and the limits have their first values. "At 74, 105" means 74 from the
front and 105 from the right wall, and a size is along the van and then across it. Jean is 164 tall,
Alan is 178, and foam is 12 thick. Both bugs were seen on the page.

### Bugs

**1. Rearrange says that there's nowhere to stow cushions which are stowed, and fit.**

- Input: the floor is 270 × 161. The platform is 196 × 161 at 74, 0. The benches are 196 × 66 at
  74, 0 and 196 × 56 at 74, 105. They and the platform are 40 high. The backrests are 196 × 11 at
  74, 0 and at 74, 150, with a least height of 37. One locker is 65 × 60 × 35, at night only, and
  another is 90 × 55 × 25, by day only. Heads are toward the front, with Jean's spine at 34 and
  Alan's at 137. Choose Design, and take offer 1, which has nine cushions. Change C's "From the
  right wall" at night from 66 to 60, and choose Rearrange.
- Right answer: an offer that puts C back. README.md allows a miss with more than eight cushions,
  but then the page shouldn't blame the storage. D to I are in the first locker, and Night says
  "What's stowed fits".
- What it did: "No plan was found. There's nowhere to stow a cushion that's needed." It lists the
  sizes of those same six cushions, and points to adding a locker. Four of the 3,000 vans did this,
  each with nine cushions or more.

**2. Design's first offer can have a back cushion that's 1 cm long.**

- Input: the floor is 315 × 174. The platform is 196 × 132 at 119, 0, and 42 high. The benches are
  65 × 132 at 250, 0 and 131 × 65 at 119, 0, both 40 high. The backrests are 13 × 132 at 302, 0 and
  183 × 13 at 119, 0, with a least height of 25. One locker is 125 × 55 × 40, by day only, and
  another is 80 × 65 × 40, at night only. Heads are toward the front, with Jean's spine at 24 and
  Alan's at 108. Choose Design.
- Right answer: cushions that someone could cover and lean on. No written rule sets a least size,
  but nobody would order this one, and it isn't needed. Offer 3 has as many cushions and moves as
  many, and none of its cushions is under 25 long or wide.
- What it did: offers 1 and 2 each have a back that's 1 long and 42 tall. Once offer 1 is taken, the
  order asks for foam of 42 × 1 × 12 and a zipped cover for it, with no warning, and the evening's
  first step stows it. Of 643 first offers, 22 had a back or an infill under 5 long or wide, and in
  7 it was 1 or less.

### For the owner to decide

Each of these is within what README.md says, but could hurt someone.

- **Should a design fill a slot that's within the gap limit?** In the dinette, make the rear bench
  124 across. The plan is still ready, but all three designs have an infill of 60 × 1 × 12. That
  follows from two accepted rules: a design leaves nothing bare, and a seat is its bench's size.
- **Should a cushion that's propped up beyond the platform fail the bed?** In the dinette, delete
  the kitchen, make the rear bench 41 high, and make the platform 190 long and 20 from the front. At
  night put E, C, D, A and B at 20, 40, 70, 100 and 160. The last 10 cm of B is on that bench, 3 cm
  above the rest, and the limit is 0.5. The bed passes, and the order has no warning.
- **Should taking a design ask first, as opening a file does?** It replaces all your cushions, and
  says that Undo will bring them back. After a reload Undo is disabled, and they're gone. Opening a
  file or an example warns of that, and taking a design doesn't.
- **Is it enough that Rearrange may miss a bed with small gaps?** Measured cushions are seldom exact.
  I trimmed up to 1 cm at a time from the cushions of 671 ready plans, keeping each ready, and
  scrambled their nights. For 27 it said "No plan was found", and one had only four cushions.
- **Should Design blame storage when the bed is a little shorter than its benches?** In the opening
  example, make the platform 189 long. Design offers nothing, and asks for room to stow foam of
  189 × 120 × 12, though at 190 it has three offers with the same locker.

The other gaps that I tried did little harm. Packing missed 4 of the 2,000 loads, each of seven
cushions or more. One mend left a sleeper failing a check, which the page then reports.
