// A tab for each reader, over the cube.
import widgets/tabs
import ../editor
import ../rules/readers { Reader }
import ../words
import ./breakdown { Breakdown }
import ./cube { Cube }
import ./own_request { OwnRequest }

pub view Stage() {
  <section class="stage" aria-label="What each reader fetches">
    <tabs.Tabs
      id="readers"
      class="readers"
      aria-label="Readers"
      items={Reader.all}
      selected={editor.reader}
      on.select={editor.watch(value)}
    >
      view label(reader) { <ReaderCard reader={reader}/> }
    </tabs.Tabs>
    <tabs.Panel id="readers" class="scene">
      <Cube/>
      <Breakdown/>
      if editor.reader is :own { <OwnRequest/> }
    </tabs.Panel>
  </section>
}

view ReaderCard(reader: Reader) {
  cost = editor.current.cost(reader)

  <span class="reader-name">{reader.label}</span>
  <span class="reader-wait">"≈ {words.wait(editor.current.seconds(reader))}"</span>
  <span class="reader-waste">"Fetches {words.brief(cost.overfetch())}× its need"</span>
}
