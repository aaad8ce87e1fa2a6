import icons { Icon }
import widgets/tooltips
import ./desk
import ./keys
import ./views/budget { Budget }
import ./views/flat_plan { FlatPlan }
import ./views/reader { Reader }
import ./views/summary { Summary }
import ./views/top_bar { TopBar }

view Page() {
  <div class="app" on.keydown={keys.press(event)}>
    <header>
      <h1><Icon name={icons.book_open}/>"Story Anthology Order"</h1>
      <TopBar/>
    </header>
    <main>
      if desk.is_unreadable {
        <p class="alert warning" role="alert">
          "The anthology that was saved in this browser couldn’t be read, so this is the sample."
        </p>
      }
      <Summary/>
      <Reader/>
      <FlatPlan/>
    </main>
    <aside aria-label="Budget and type"><Budget/></aside>
    <tooltips.Tooltips/>
  </div>
}
