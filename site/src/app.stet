import icons { Icon }
import widgets/toasts
import ./views/controls { Controls }
import ./views/specification { Specification }
import ./views/stage { Stage }
import ./views/suggestions { Suggestions }
import ./views/totals { Totals }

view Page() {
  <div class="app dark">
    <header class="masthead">
      <Icon name={icons.boxes}/>
      <hgroup>
        <h1>"Climate Data Chunk Shaper"</h1>
        <p>
          "A reader must fetch a whole chunk to get any of it. Shape the chunks, and see who pays."
        </p>
      </hgroup>
    </header>
    <main class="workbench">
      <div class="results">
        <Stage/>
        <Totals/>
      </div>
      <Controls/>
      <div class="results">
        <Suggestions/>
        <Specification/>
      </div>
    </main>
    <toasts.ToastList/>
  </div>
}
