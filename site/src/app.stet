import ./play/race_screen { RaceScreen }

view Page() {
  <div class="page dark">
    <header><h1>"The " <em>"Hiccuping"</em> " Horse Race"</h1></header>
    <main><RaceScreen/></main>
  </div>
}
