import icons { Icon }
import widgets/dialog
import widgets/toasts
import widgets/tooltips
import ./desk
import ./keys
import ./navigation
import ./rules/anthology { Anthology }
import ./typing
import ./unread
import ./views/budget { Budget }
import ./views/paste_form { PasteForm }
import ./views/story_form { StoryForm }
import ./views/top_bar { TopBar }
import ./views/unread_saves { UnreadSaves }
import ./views/workspace { Workspace }

// A save that couldn't be read may be the only copy of a year's work.
claim before unread.erase(_) { dialog.confirm returned true }

// Only the editor undoes what the workshop has approved.
claim before Anthology.reopen(_) { dialog.confirm returned true }

view Page() {
  <div
    class="app"
    on.keydown={keys.press(event)}
    on.beforeinput={typing.prepare(event.handle)}
    on.input={typing.follow(event.handle)}
    on.change={typing.finish(event.handle)}
    on.focusout={typing.end()}
  >
    <header>
      <h1><Icon name={icons.book_open}/>"Story Anthology Order"</h1>
      <button class="link to-settings" on.click={Window.scroll_to("settings")}>
        "Budget and type"
      </button>
      <TopBar/>
    </header>
    <main>
      if desk.is_unreadable {
        <p class="alert warning" role="alert">
          "The anthology that was saved in this browser couldn’t be read, so this is the sample."
        </p>
      }
      <UnreadSaves/>
      <Workspace/>
    </main>
    <aside id="settings" aria-label="Settings"><Budget/></aside>
    match navigation.form {
      :closed => {}
      :adding => <StoryForm key="new" original={none} on.close={navigation.close_form()}/>
      :editing(original) => <StoryForm
        key={original.id}
        original={original}
        on.close={navigation.close_form()}
      />
      :pasting => <PasteForm on.close={navigation.close_form()}/>
    }
    <dialog.ConfirmDialog/>
    <toasts.ToastList/>
    <tooltips.Tooltips/>
  </div>
}
