import icons { Icon }
import widgets/tooltips
import ./views/budget { Budget }
import ./views/flat_plan { FlatPlan }
import ./views/reader { Reader }
import ./views/summary { Summary }

view Page() {
  <div class="app">
    <header>
      <h1><Icon name={icons.book_open}/>"Story Anthology Order"</h1>
    </header>
    <main>
      <Summary/>
      <Reader/>
      <FlatPlan/>
    </main>
    <aside aria-label="Budget and type"><Budget/></aside>
    <tooltips.Tooltips/>
  </div>
}
