import ./views/board { Board }

view Page() {
  <div class="page dark">
    <header class="masthead"><h1>"Breakfast on the Cliff"</h1></header>
    <main class="table">
      <div class="watching"></div>
      <div class="playing"><Board/></div>
    </main>
  </div>
}
