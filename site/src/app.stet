import ./rules/field { Field }
import ./screen
import ./track/track { Track }

view Page() {
  <div class="page dark">
    <header><h1>"The " <em>"Hiccuping"</em> " Horse Race"</h1></header>
    <main><Track course={screen.course} field={Field()}/></main>
  </div>
}
