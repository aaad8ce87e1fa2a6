// The settings that the book is fitted to.
import ../desk
import ../keys
import ../rules/format { Signature, Trim, points }
import ../rules/grid { Grid }
import ../rules/selection { Aim }

live chosen = desk.current.format

pub view Budget() {
  <div class="settings">
    <Paper/>
    <Typesetting/>
    <FrontMatter/>
  </div>
}

view Paper() {
  <section>
    <h2>"Budget" <span id="budget">"{@chosen.budget()} pages"</span></h2>
    <div class="pair">
      <label>
        "Signatures"
        <input
          type="number"
          min="1"
          max="99"
          value={@chosen.signatures}
          on.change={desk.change(it => it.format.signatures = value)}
        />
      </label>
      <label>
        "Pages in each"
        <select
          value={@chosen.signature}
          on.change={desk.change(it => it.format.signature = value)}
        >
          for signature in Signature.all {
            <option value={signature.name}>"{signature.pages}"</option>
          }
        </select>
      </label>
    </div>
    <small class="muted">"A signature is one printed sheet, folded into a bundle of pages."</small>
    <label>
      "Once everyone is in, aim for"
      <select value={desk.current.aim} on.change={desk.change(it => it.aim = value)}>
        for aim in Aim.all { <option value={aim.name}>{aim.label}</option> }
      </select>
    </label>
    <label>
      "Fewest votes"
      <input
        type="number"
        min="0"
        max="9999"
        value={desk.current.fewest_votes}
        on.change={desk.change(it => it.fewest_votes = value)}
      />
    </label>
  </section>
}

view Typesetting() {
  <section>
    <h2>"Type" <span id="type-size">{points(@chosen.type_size)}</span></h2>
    <input
      type="range"
      aria-label="Type size"
      aria-valuetext={points(@chosen.type_size)}
      min="18"
      max="26"
      value={@chosen.type_size}
      on.input={desk.change(it => it.format.type_size = value)}
      on.keydown={keys.keep_arrows(event)}
    />
    measure = Grid.of(@chosen)
    <small class="muted" id="measure">
      "{measure.lines} lines and about {measure.words_per_page()} words to a page."
    </small>
    <label>
      "Page size"
      <select value={@chosen.trim} on.change={desk.change(it => it.format.trim = value)}>
        for trim in Trim.all { <option value={trim.name}>{trim.label}</option> }
      </select>
    </label>
    <label>
      <input
        type="checkbox"
        role="switch"
        checked={@chosen.starts_on_right}
        on.change={desk.change(it => it.format.starts_on_right = checked)}
      />
      "Start stories on the right"
    </label>
  </section>
}

view FrontMatter() {
  <section>
    <h2>"Front matter"</h2>
    <label>
      "Book title"
      <input value={desk.current.title} on.change={desk.change(it => it.title = value.trim())}/>
    </label>
    <label>
      "Workshop"
      <input
        value={desk.current.workshop}
        on.change={desk.change(it => it.workshop = value.trim())}
      />
    </label>
    <label>
      "Pages of foreword"
      <input
        type="number"
        min="0"
        max="20"
        value={@chosen.foreword_pages}
        on.change={desk.change(it => it.format.foreword_pages = value)}
      />
    </label>
  </section>
}
