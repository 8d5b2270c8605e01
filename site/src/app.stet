import ./views/board { Board }
import ./views/gauge { Gauge }
import ./views/prompt { Prompt }
import ./views/side_view { SideView }

view Page() {
  <div class="page dark">
    <header class="masthead"><h1>"Breakfast on the Cliff"</h1></header>
    <main class="table">
      <div class="watching"><SideView/><Gauge/></div>
      <div class="playing"><Prompt/><Board/></div>
    </main>
  </div>
}
