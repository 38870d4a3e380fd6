// What a command has found: plans to choose from, or what's in the way.
import icons { Icon }
import widgets/dialog
import ../rules/offers/answer { Answer }
import ../rules/offers/offer { Command }
import ../state/offers
import ./fields { LengthField }
import ./offer_card { OfferCard }

pub view OffersDialog() {
  command = offers.command else return

  <dialog.Dialog class="offers" aria-labelledby="offers-title" on.close={offers.close()}>
    <header>
      <h2 id="offers-title">
        if command is :rearrange {
          "Ways to rearrange your cushions"
        } else {
          "Designs for new cushions"
        }
      </h2>
      <button autofocus on.click={offers.close()}><Icon name={icons.x}/>"Keep my plan"</button>
    </header>
    match command {
      :rearrange => <p>"Only their places at night would change."</p>
      :design(thickness) => <div class="brief">
        <LengthField label="Foam thickness" mm={thickness} on.change={offers.design(value)}/>
        <p>"Taking a design replaces all of your cushions. Undo will bring them back."</p>
      </div>
    }
    <p class="outcome" role="status">
      if offers.answer is some(answer) {
        {summary(answer)}
      } else {
        <span class="spinner" aria-hidden="true"></span>"Looking for plans…"
      }
    </p>
    if offers.is_stale { <Stale command={command}/> }
    if offers.answer is some(answer) { <OffersOrSnags answer={answer}/> }
  </dialog.Dialog>
}

fn summary(answer: Answer) -> Text {
  match answer.offers.size {
    0 => "No plan was found."
    1 => "One plan was found, and it passes every check."
    else => "Here are {answer.offers.size} plans, and each passes every check."
  }
}

view Stale(command: Command) {
  <div class="alert warning caution" role="alert">
    <span>"Your plan has changed, so these offers can no longer be taken."</span>
    <button class="link" on.click={offers.ask(command)}>"Look again"</button>
  </div>
}

view OffersOrSnags(answer: Answer) {
  for at, offer in answer.offers key at { <OfferCard number={at + 1} offer={offer}/> }
  for snag in answer.snags key snag.obstacle {
    <section class="check bad">
      <h3><Icon name={icons.triangle_alert}/>{snag.obstacle.title}</h3>
      for at, detail in snag.details key at { <p class="finding">{detail}</p> }
    </section>
  }
  if answer.offers.is_empty() and answer.snags.is_empty() {
    <p class="muted">"It may help to move a sleeper, or to change your limits or a size."</p>
  }
}
