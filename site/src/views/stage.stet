// A tab for each reader, over the cube.
import widgets/tabs
import ../editor
import ../rules/roster { Seat }
import ../words
import ./breakdown { Breakdown }
import ./cube { Cube }
import ./own_request { OwnRequest, RequestBar }

pub view Stage() {
  <section class="stage" aria-label="What each reader fetches">
    <tabs.Tabs
      id="readers"
      class="readers"
      class.many={editor.roster.own.size > 1}
      aria-label="Readers"
      items={editor.roster.seats()}
      selected={editor.seat}
      on.select={editor.watch(value)}
    >
      view label(seat) { <ReaderCard seat={seat}/> }
    </tabs.Tabs>
    <tabs.Panel id="readers" class="scene">
      <RequestBar/>
      <Cube/>
      <Breakdown/>
      if editor.reader is :own { <OwnRequest/> }
    </tabs.Panel>
  </section>
}

view ReaderCard(seat: Seat) {
  cost = editor.current.cost(seat)

  <span class="reader-name">{editor.roster.name(seat)}</span>
  <span class="reader-wait">"≈ {words.wait(editor.current.seconds(seat))}"</span>
  <span class="reader-waste">"Fetches {words.brief(cost.overfetch())}× its need"</span>
}
