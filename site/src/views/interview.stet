// The dialog that asks about a garment, one area at a time. Each answer is saved as it's given, so
// closing the dialog halfway loses nothing.
import icons { Icon }
import notices { Notices }
import widgets/dialog
import ../body { Area }
import ../catalog { Garment, LabelSize, Length, Style }
import ../state
import ../wardrobe { Answer }
import ../words
import ./pictures { Spotlight, Thumbnail }
import ./reasoning { Reasoning }

type Step = which_style | which_label(Style) | other_label(Garment) | how_it_fits(Garment, Area)

var step: Step? = none
pub live is_open = @step is not none

live asked_about: Garment? = match @step {
  some(:other_label(garment) | :how_it_fits(garment, _)) => garment
  else => none
}

// Another tab may remove the garment or correct its label. A new one isn't listed until it has an
// answer.
task close_when_unlisted {
  restart on @asked_about

  garment = @asked_about else return
  await until state.owned.has(garment)
  await until not state.owned.has(garment)
  close()
}

pub fn start() { @step = :which_style }

pub fn ask(garment: Garment, area: Area) { @step = :how_it_fits(garment, area) }

fn ask_from_the_top(garment: Garment) { ask(garment, garment.style.areas()[0]) }

pub fn ask_label_again(garment: Garment) { @step = :other_label(garment) }

fn relabel(garment: Garment, corrected: Garment) {
  state.relabel(garment, corrected)
  close()
}

fn close() {
  @step = none
  if state.has_clashes { Window.focus("clashes") }
}

pub view Interview() {
  current = @step else return
  title = match current {
    :which_style | :which_label(_) => "Add a garment you own"
    :other_label(garment) | :how_it_fits(garment, _) => "Your {garment.title()}"
  }

  <dialog.Dialog class="interview" aria-label={title} on.close={close()}>
    <div class="top">
      <h2>{title}</h2>
      <button class="ghost icon" aria-label="Close" on.click={close()}>
        <Icon name={icons.x}/>
      </button>
    </div>
    // A notice, such as that a save has failed, would otherwise float over the buttons.
    <Notices class="alert danger"/>
    <Notices status class="alert warning"/>
    match current {
      :which_style => <StylePicker/>
      :which_label(style) => <LabelPicker of={style} on.pick={ask_from_the_top(value)}/>
      :other_label(garment) => <LabelPicker
        of={garment.style}
        current={garment}
        on.pick={relabel(garment, value)}
      />
      :how_it_fits(garment, area) => <Question key={area} garment={garment} area={area}/>
    }
  </dialog.Dialog>
}

view StylePicker() {
  <h3 tabindex="-1" autofocus>"Which of these do you have?"</h3>
  <p class="muted">"One that fits badly is useful too."</p>
  <div class="styles">
    for style in Style.all {
      <button class="plain tile" aria-label={style.title} on.click={@step = :which_label(style)}>
        <Thumbnail of={style}/>
        {style.title}
        <small class="muted">{style.brand.title}</small>
      </button>
    }
  </div>
}

// `current` has the label that she gave before, if she's correcting that.
view LabelPicker(of: Style, current: Garment? = none, on.pick: Garment) {
  <h3 tabindex="-1" autofocus>"What size is on the label?"</h3>
  <div class="picked">
    <Thumbnail of={of}/>
    <p><strong>"{of.title} by {of.brand.title}"</strong><br/>{of.blurb}</p>
  </div>
  if of.has_lengths() {
    // Most clothes are Regular, so the Tab key reaches those first.
    for length in [Length.regular, :petite, :tall] {
      <div class="length">
        <h4>{length.title}</h4>
        <SizeButtons of={of} length={length} current={current} on.pick={on.pick(value)}/>
      </div>
    }
  } else {
    <SizeButtons of={of} length={:regular} current={current} on.pick={on.pick(value)}/>
  }
  if current is none {
    <div><button class="ghost" on.click={start()}>"Back"</button></div>
  }
}

view SizeButtons(of: Style, length: Length, current: Garment?, on.pick: Garment) {
  <div class="sizes">
    for size in LabelSize.all {
      garment = Garment { style: of, size, length }
      is_added = garment != current and state.owned.has(garment)
      <button
        aria-label="Size {garment.label()}"
        class.primary={garment == current}
        disabled={is_added and current is not none}
        on.click={on.pick(garment)}
      >
        {size.title}
        if is_added { <small>"added"</small> }
      </button>
    }
  </div>
}

view Question(garment: Garment, area: Area) {
  areas = garment.style.areas()
  at = areas.find(area) else panic("she's only asked about an area that the garment covers")
  given = state.owned.answer(garment, area)

  <div class="question">
    <div class="spotlight"><Spotlight wearing={garment.style} area={area} feel={given?.feel}/></div>
    <div class="choices" role="radiogroup" aria-labelledby="question">
      <h3 id="question" tabindex="-1" autofocus>{words.question(area)}</h3>
      for i, feel in words.choices key i {
        answer = Answer { garment, area, feel }
        <Choice answer={answer} is_chosen={given == answer}/>
      }
    </div>
  </div>
  <Reasoning garment={garment} area={area}/>
  <div class="bottom">
    if at > 0 {
      <button class="ghost" on.click={ask(garment, areas[at - 1])}>"Back"</button>
    }
    <span class="progress muted">"{at + 1} of {areas.size}"</span>
    if areas.get(at + 1) is some(next) {
      <button class="primary" disabled={given is none} on.click={ask(garment, next)}>"Next"</button>
    } else {
      <button class="primary" disabled={given is none} on.click={close()}>"Done"</button>
    }
  </div>
}

view Choice(answer: Answer, is_chosen: Bool) {
  <label class="choice" data-feel={answer.feel?.name}>
    <input type="radio" name="feel" checked={is_chosen} on.change={state.tell(answer)}/>
    <strong>{words.capitalized(words.answer(answer.area, answer.feel))}</strong>
    <span class="muted">{words.sign(answer.area, answer.feel)}</span>
  </label>
}
