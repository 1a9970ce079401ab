// The page's title, and the buttons that act on the whole plan.
import icons { Icon }
import widgets/toasts
import ../editor
import ../link

action copy_link() {
  skip if running

  if await Clipboard.write(link.full_address(editor.current)) {
    toasts.show("Copied a link to this layout.", kind: :success)
  } else {
    toasts.show("This browser wouldn't copy it. The link is in the address bar.", kind: :warning)
  }
}

pub view Masthead() {
  <header class="masthead">
    <Icon name={icons.boxes}/>
    <hgroup>
      <h1>"Climate Data Chunk Shaper"</h1>
      <p>
        "A reader must fetch a whole chunk to get any of it. Shape the chunks, and see who pays."
      </p>
    </hgroup>
    <div class="row">
      <button
        class="ghost icon"
        aria-label="Undo"
        data-tip="Undo"
        disabled={not editor.can_undo}
        on.click={editor.step_back()}
      >
        <Icon name={icons.undo_2}/>
      </button>
      <button
        class="ghost icon"
        aria-label="Redo"
        data-tip="Redo"
        disabled={not editor.can_redo}
        on.click={editor.step_forward()}
      >
        <Icon name={icons.redo_2}/>
      </button>
      <button class="ghost" on.click={copy_link()}><Icon name={icons.link}/>"Copy link"</button>
      <button on.click={Window.scroll_to("suggestions")}>
        <Icon name={icons.sparkles}/>"Suggest a shape"
      </button>
    </div>
  </header>
}
