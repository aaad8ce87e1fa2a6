// The main part of the page: the summary, and the tabs below it.
import icons { Icon }
import widgets/tabs
import ../desk
import ../keys
import ../navigation { Section }
import ./flat_plan { FlatPlan }
import ./notices { Notices }
import ./pin_board { PinBoard }
import ./reader { Reader }
import ./running_order { RunningOrder }
import ./settling { Settling }
import ./size_table { SizeTable }
import ./submissions { AddButtons, Submissions }
import ./summary { Summary }

pub view Workspace() {
  if desk.current.stories.is_empty() {
    <Settling/>
    <NoStories/>
    return
  }

  <Summary/>
  <Settling/>
  <Notices/>
  <div on.keydown={keys.keep_arrows(event)}>
    <tabs.Tabs
      id="sections"
      aria-label="Views"
      items={Section.all}
      selected={navigation.section}
      on.select={navigation.show(value)}
    >
      view label(section) { {section.label} }
    </tabs.Tabs>
  </div>
  <tabs.Panel id="sections">
    match navigation.section {
      :book => {
        <Reader/>
        <FlatPlan/>
      }
      :order => <div class="order-and-pins"><RunningOrder/><PinBoard/></div>
      :submissions => <Submissions/>
      :sizes => <SizeTable/>
    }
  </tabs.Panel>
}

view NoStories() {
  <div class="empty">
    <Icon name={icons.book_dashed}/>
    <h2>"No stories yet"</h2>
    <p>"Enter this year’s submissions, and the book will take shape as you go."</p>
    <div class="row"><AddButtons/></div>
  </div>
}
