// One of the two pasted lists, with what each line was taken to mean.
import icons { Icon }
import ../desk
import ../notation/lines { Line }
import ../rules/adjustments { Side }
import ../rules/documents { Document }
import ../rules/wording { describe_order, describe_strip }
import ../selection
import ./editor
import ./line_tools { FixTools, SlideTools }

pub view OrderPane() {
  <ListPane document={:order} subtitle="By floor and office">
    for line in desk.lists.order key line.id.occurrence() {
      <LineRow side={:order} line={line}>
        if line.reading is :understood(spots) {
          <small>{describe_order(spots, desk.building)}</small>
        }
      </LineRow>
    }
  </ListPane>
}

pub view LogPane() {
  <ListPane document={:log} subtitle="By drop, from the roof down">
    for line in desk.lists.log key line.id.occurrence() {
      <LineRow side={:log} line={line}>
        for strip in desk.review.strips_on(line.number) key strip.id.noted_drop {
          <small class.adjusted={strip.is_slid()} class.warning={strip.is_astray()}>
            {describe_strip(strip, desk.building)}
          </small>
        }
      </LineRow>
    }
  </ListPane>
}

view ListPane(document: Document, subtitle: Str, children: view()) {
  // A long list scrolls, so its heading says if anything in it needs a look.
  live unreadable = document.problems_in(desk.lists).size

  <section id="list-{document.name}" class="list-pane" aria-label={document.title}>
    <header>
      <hgroup>
        <h2>{document.title}</h2>
        if @unreadable == 0 {
          <p>{subtitle}</p>
        } else {
          <p class="danger">"{@unreadable.with_noun("line", "lines")} can't be read"</p>
        }
      </hgroup>
      <button
        class="small"
        aria-label="Paste or edit the {document.noun}"
        on.click={editor.open(document)}
      >
        "Paste or edit"
      </button>
    </header>
    if document.text_in(desk.pasted).is_blank() {
      <div class="empty">
        <p>"Nothing here yet."</p>
        <button on.click={editor.open(document)}>
          <Icon name={icons.clipboard_paste}/>"Paste the {document.noun}"
        </button>
      </div>
    } else {
      <ol>children()</ol>
    }
  </section>
}

view LineRow<T: Owned + Copy + Equal>(side: Side, line: Line<T>, children: view()) {
  <li id="line-{side.name}-{line.number}" class.unreadable={line.problem() is not none}>
    if not line.text.is_blank() {
      <button
        class="plain line"
        class.remark={line.reading is :remark}
        aria-pressed={selection.is_lit(side, line.number)}
        on.click={selection.toggle_line(side, line.id)}
      >
        <span class="line-number">"{line.number}"</span>
        <span class="words">{line.text}</span>
        children()
        if line.problem() is some(why) {
          <small class="problem"><Icon name={icons.triangle_alert}/>"Not counted. {why}"</small>
        }
      </button>
      <FixTools side={side} id={line.id} fix={line.fix} is_unreadable={line.problem() is not none}/>
      if side == :log and line.reading is :understood(_) and selection.is_line(side, line.id) {
        <SlideTools strips={desk.review.strips_on(line.number)}/>
      }
    }
  </li>
}
