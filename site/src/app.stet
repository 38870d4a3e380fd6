// A planner for camper van cushions that have to make both the seats and the bed.
import ./views/plan_view { PlanView }

view Page() {
  <div class="app">
    <header class="masthead">
      <h1><img src="/icon.svg" alt=""/>"Cushions Into a Bed"</h1>
    </header>
    <main class="workspace">
      <PlanView time={:day}/>
      <PlanView time={:night}/>
    </main>
  </div>
}
