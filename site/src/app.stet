import site
import ./rules/cell { Cell }
import ./views/chart { Chart }
import ./views/drawn_cell { DrawnCell }

const config = site.Config { base: "./" }

view Page() {
  <div class="app">
    <header>
      <DrawnCell cell={Cell.from_unicode('⠿')} class="logo" aria-hidden="true"/>
      <h1>"Six Keys " <span>"for Braille"</span></h1>
    </header>
    <main><Chart/></main>
  </div>
}
