// The dialog in which a list or the building's plan is pasted.
import router
import extra/code_view { CodeField, Mark }
import widgets/dialog { AlertDialog }
import ../desk
import ../rules/building { Building }
import ../rules/documents { Document, Problem }
import ../rules/job { Edit, Job, Pasted }
import ../rules/lists { read_lists }
import ./geometry { place_of }
import ./glass { Glass }
import ./layout { Frame, lay_out }
import ./scenery { Scenery }

var open_document: Document? = none

pub fn open(document: Document) { @open_document = document }

pub view Editor() {
  if @open_document is some(document) { <EditorDialog key={document.name} document={document}/> }
}

view EditorDialog(document: Document) {
  var before = desk.pasted
  var text = document.text_in(desk.pasted)
  var name: Text = desk.pasted.name
  var clears_adjustments = false
  live after = Pasted { ..document.replaced_in(@before, @text), name: @name }
  live changes = Edit { before: @before, after: @after }
  live draft = @changes.applied_to(desk.pasted)
  live lists = read_lists(Job(@draft))
  live problems = document.problems_in(@lists)

  task guard_changes {
    run while @draft != desk.pasted

    await router.ask_before_leaving("Discard your changes?")
  }

  action cancel() {
    skip if running

    if @draft == desk.pasted
        or await dialog.confirm(
          "Discard your changes?",
          accept: "Discard",
          decline: "Keep editing",
        ) {
      @open_document = none
    }
  }

  fn clear() {
    @text = ""
    Window.focus("pasted-text")
  }

  action save() {
    skip if running

    desk.catch_up()
    if @changes.clashes_with(desk.pasted)
        and not await dialog.confirm(
          "Replace the other tab's changes?",
          detail: "The {document.noun} was changed in another tab while you were editing it.",
          accept: "Replace",
          decline: "Keep editing",
          is_destructive: true,
        ) {
      return
    }

    desk.paste(@draft, @clears_adjustments)
    @open_document = none
  }

  <AlertDialog class="editor" aria-label="Edit the {document.noun}" on.close={cancel()}>
    <form on.submit={save()}>
      <h2>{document.title}</h2>
      <div class="halves">
        <div class="stack">
          if document == :plan { <label>"Name" <input value={edit @name}/></label> }
          <CodeField
            id="pasted-text"
            autofocus
            aria-label="Pasted text"
            value={edit @text}
            marks={@problems.map(it => Mark { line: it.line_number, start: 0, end: it.text.size })}
          />
          if not @text.is_blank() { <Problems problems={@problems}/> }
        </div>
        <div class="stack">
          if document == :plan and not @lists.building.floors.is_empty() {
            <Preview building={@lists.building}/>
          }
          <Guide document={document} building={@lists.building}/>
        </div>
      </div>
      if document != :plan { <CarryOver is_cleared={edit @clears_adjustments}/> }
      <footer>
        <button type="button" class="ghost clear" disabled={@text.is_empty()} on.click={clear()}>
          "Clear"
        </button>
        <button type="button" on.click={cancel()}>"Cancel"</button>
        <button class="primary">"Use this {document.noun}"</button>
      </footer>
    </form>
  </AlertDialog>
}

// Adjustments outlast a paste so that a list can be corrected, but they don't suit next month's.
view CarryOver(edit is_cleared: Bool) {
  live count = desk.adjustments.count()

  if @count > 0 {
    <div class="carry-over">
      <span id="carry-over">
        "{@count.with_noun("adjustment", "adjustments")} will carry over."
      </span>
      <label>
        <input type="checkbox" aria-describedby="carry-over" checked={edit @is_cleared}/>
        "Clear them"
      </label>
    </div>
  }
}

view Problems(problems: List<Problem>) {
  <ul class="problems">
    for problem in problems {
      <li class="danger">"Line {problem.line_number}: {problem.why}"</li>
    }
    if problems.is_empty() { <li class="success">"Every line can be read."</li> }
  </ul>
}

view Guide(document: Document, building: Building) {
  <dl class="guide" aria-label="Examples">
    for (example, meaning) in document.examples(building) key example {
      <dt>{example}</dt>
      <dd>{meaning}</dd>
    }
    <dt>"# Anything"</dt>
    <dd>"A note, which isn't counted"</dd>
  </dl>
}

// This is the size that editor.css gives it.
const preview_frame = Frame { width: 320.0, height: 208.0 }

view Preview(building: Building) {
  live layout = lay_out(building, [], preview_frame)

  <svg class="preview" viewBox={@layout.view_box()} role="img" aria-label="Preview">
    <Scenery building={building} layout={@layout}/>
    for i, spot in building.windows() key i {
      <g transform={place_of(spot, building)}><Glass status={:unlisted}/></g>
    }
  </svg>
}
