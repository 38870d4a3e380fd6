// A planner for camper van cushions that have to make both the seats and the bed.
import widgets/dialog
import widgets/tabs
import widgets/toasts
import ./state/files
import ./state/keys
import ./state/offers
import ./state/parts
import ./state/session
import ./state/stages
import ./state/touches
import ./views/evening_view { EveningView }
import ./views/masthead { Masthead }
import ./views/offers_dialog { OffersDialog }
import ./views/order_view { OrderView }
import ./views/plan_view { PlanView }
import ./views/side_panel { SidePanel }
import ./views/toolbar { Toolbar }

// These cover every handler, including any that's added later. The plan changes in only these ways,
// and `session.change` is proved to keep every cushion.
claim never uses Storage.set except [session.save, session.undo, session.redo]

claim never uses session.save except [
  session.change,
  session.delete,
  session.replace_plan,
  session.take_offer,
]

claim never uses session.delete except [parts.delete]
claim never uses session.replace_plan except [files.start_from, files.open]
claim never uses session.take_offer except [offers.accept]

// Undo doesn't outlast the tab, so someone's own work is only replaced if they agree to lose it.
claim before session.replace_plan(_) {
  session.is_own_work returned false or dialog.confirm returned true
}

view Page() {
  <div class="app" on.mount={touches.drop_echoes()} on.keydown={keys.press_anywhere(event)}>
    <Masthead/>
    if session.is_unreadable {
      <p class="alert warning" role="alert">
        "Your saved plan couldn't be read, so this is the example."
      </p>
    }
    <main>
      <tabs.Panel id="stages">
        match stages.stage {
          :van | :cushions => <Workspace/>
          :evening => <EveningView/>
          :order => <OrderView/>
        }
      </tabs.Panel>
    </main>
    <OffersDialog/>
    <dialog.ConfirmDialog/>
    <toasts.ToastList/>
  </div>
}

view Workspace() {
  <div class="workspace">
    <Toolbar/>
    <PlanView time={:day}/>
    <PlanView time={:night}/>
    <SidePanel/>
  </div>
}
