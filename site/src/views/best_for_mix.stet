// The quickest shape for the curator's mix.
import worker
import ../editor
import ../rules/brief { Brief, Rated }
import ../rules/mix { Demand }
import ../rules/offer { Offer, advise, best_offer }
import ../words
import ./figures { ShapeRows, WaitRows }
import ./suggestions { NothingFits }

// A slider that is moving changes the question more often than this, and so starts no search.
const pause = 100ms

// All that the search depends on, which leaves out the layout in use and the readers' names.
data Question { brief: Brief, mix: List<Demand> }
data Answer { question: Question, best: Offer? }

live question = Question { brief: editor.brief, mix: editor.coming }

var latest: Answer? = none

task search {
  run while not @question.mix.is_empty()
  restart on @question

  await sleep(pause)
  (asked, dots) = (@question, suggestions.suggestions)

  // If the worker's script can't be loaded, the page does the work itself.
  @latest = await worker.run(() => answer(asked, dots)) else answer(asked, dots)
}

fn answer(question: Question, dots: [Rated]) -> Answer {
  Answer { question, best: best_offer(question.brief, question.mix, dots) }
}

pub view BestForMix() {
  <div id="best" tabindex="-1">
    <h3>"Best for your mix"</h3>
    // An answer to an earlier question might break today's limits.
    if @latest is some(found) and found.question == @question {
      match advise(editor.brief, @question.mix, found.best, editor.layout) {
        :offer(offer) => <Offered offer={offer}/>
        :already_best => <p class="alert success">"The layout in use is already the best found."</p>
        :no_shape => <NothingFits/>
      }
    } else {
      <p class="searching muted">"Searching…"</p>
    }
  </div>
}

view Offered(offer: Offer) {
  <dl class="figures">
    <ShapeRows layout={offer.layout}/>
    <WaitRows layout={offer.layout} seconds={offer.seconds}/>
    <dt>"Present wait"</dt>
    <dd>"≈ {words.wait(editor.days_wait)}"</dd>
  </dl>
  if not editor.brief.limits.allow_padded_too(editor.layout) {
    <small class="muted">
      "The layout in use is over a limit"
      if editor.brief.limits.allow(editor.layout) { " once Zarr pads it." } else { "." }
    </small>
  }
  <button class="primary" on.click={editor.adopt(offer.layout)}>
    "Use this shape for your mix"
  </button>
}
