import widgets/shortcuts
import widgets/toasts
import widgets/tooltips
import ./clicks
import ./editor
import ./link
import ./views/controls { Controls }
import ./views/masthead { Masthead }
import ./views/mix { Mix }
import ./views/specification { Specification }
import ./views/stage { Stage }
import ./views/suggestions { Suggestions }
import ./views/totals { Totals }

type Step = back | forward

view Page() {
  var listener = shortcuts.Listener()
  live commands = [
    shortcuts.Command { id: Step.back, label: "Undo", keys: "mod+z" },
    shortcuts.Command { id: Step.forward, label: "Redo", keys: "mod+shift+z" },
  ]

  fn hear(key: KeyEvent) {
    step = @listener.press(key, @commands) else return
    match step {
      :back => editor.step_back()
      :forward => editor.step_forward()
    }
  }

  <div class="app dark" on.mount={clicks.follow_buttons()} on.keydown={hear(event)}>
    <Masthead/>
    if link.is_damaged() {
      <p class="alert warning" id="damaged-link">
        "This link's layout can't be read, so here is the sample."
      </p>
    }
    // Every field's change bubbles up to here. A slider sends none if it's let go where it began,
    // or if the touch is interrupted.
    <main
      class="workbench"
      on.change={editor.settle()}
      on.pointerup={editor.settle()}
      on.pointercancel={editor.settle()}
    >
      <div class="results">
        <Stage/>
        <Totals/>
      </div>
      <Controls/>
      <div class="results">
        <Suggestions/>
        <Mix/>
        <Specification/>
      </div>
    </main>
    <toasts.ToastList/>
    <tooltips.Tooltips/>
  </div>
}
