import ./views/board { Board }
import ./views/gauge { Gauge }
import ./views/prompt { Prompt }

view Page() {
  <div class="page dark">
    <header class="masthead"><h1>"Breakfast on the Cliff"</h1></header>
    <main class="table">
      <div class="watching"><Gauge/></div>
      <div class="playing"><Prompt/><Board/></div>
    </main>
  </div>
}
