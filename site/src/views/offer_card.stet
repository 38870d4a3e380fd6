// One offer, with both of its views and its figures.
import ../rules/cushion { Time, letter_text }
import ../rules/frame { Frame }
import ../rules/offers/offer { Offer }
import ../rules/offers/shortlist { moved_count }
import ../rules/order
import ../rules/plan { Plan }
import ../rules/roll
import ../rules/wording { listed }
import ../state/offers
import ./cushion_drawing { CushionShape, LetterTile, drawing_order, label_area }
import ./sleepers { Figure }
import ./time_label { TimeLabel }
import ./van_drawing { Body, Fittings }

pub view OfferCard(number: Int, offer: Offer) {
  live fabric = roll.lay_out(offer.plan.cushions, offer.plan.fabric).length

  plan = offer.plan

  <section class="offer" aria-label="Offer {number}">
    <header>
      <h3>"Offer {number}"</h3>
      <ul class="figures">
        <li>{plan.cushions.size.with_noun("cushion", "cushions")}</li>
        <li>"{moved_count(plan)} moved"</li>
        <li>"{order.litres(plan.cushions)} of foam"</li>
        <li>"{order.metres(@fabric)} of fabric"</li>
      </ul>
      if plan == offer.basis { <span class="badge">"As you have it now"</span> }
      <button
        class.primary={number == 1}
        disabled={offers.is_stale}
        on.click={offers.accept(offer)}
      >
        "Take offer {number}"
      </button>
    </header>
    for time in Time.all { <Preview plan={plan} time={time}/> }
    <ul class="sizes">
      for cushion in plan.cushions {
        <li>
          <LetterTile letter={cushion.letter}/>
          <span>{cushion.name}</span>
          <small>
            {cushion.size.text()} if cushion.is_moved() { ", moved" }
          </small>
        </li>
      }
    </ul>
  </section>
}

view Preview(plan: Plan, time: Time) {
  frame = Frame(plan.van)

  <div class="view {time.name}" class.light={time is :day} class.dark={time is :night}>
    <h4><TimeLabel time={time}/></h4>
    <svg
      class="plan"
      viewBox="{frame.left} {frame.top} {frame.width} {frame.height}"
      role="img"
      aria-label="The van from above, by {time.name}"
    >
      <Body van={plan.van} unit={frame.unit}/>
      <Fittings van={plan.van} time={time} names_cupboards={true} unit={frame.unit}/>
      for piece in drawing_order(plan, time) key piece.cushion.letter {
        <CushionShape piece={piece} label_area={label_area(plan, piece, time)} unit={frame.unit}/>
      }
      if time is :night {
        for at, sleeper in plan.sleepers key at {
          <Figure plan={plan} sleeper={sleeper} unit={frame.unit}/>
        }
      }
    </svg>
    <p class="advice">{stowage(plan, time)}</p>
  </div>
}

fn stowage(plan: Plan, time: Time) -> Text {
  var loads = List<Text>()
  for at, locker in plan.lockers {
    letters = plan.stowed(time, at).map(it => letter_text(it.letter))
    if not letters.is_empty() { loads.push("{listed(letters)} ({locker.title()})") }
  }

  if loads.is_empty() { "Nothing is stowed." } else { "Stowed: {loads.join("; ")}." }
}
