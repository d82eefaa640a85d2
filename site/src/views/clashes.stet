// Answers that can't all be true, side by side, so that she can correct one.
import icons { Icon }
import widgets/toasts
import ../body { Area }
import ../estimate { estimate, implied_by }
import ../state
import ../wardrobe { Answer }
import ../words
import ./garment_tools { GarmentTools }
import ./measurements { Tape }
import ./pictures { Thumbnail }

pub view Clashes() {
  if not state.has_clashes { return }

  <section id="clashes" class="panel" aria-labelledby="clashes-title" tabindex="-1">
    <hgroup>
      <h2 id="clashes-title">
        <Icon name={icons.triangle_alert}/>"These answers can't all be true"
      </h2>
      <p>
        "Splitting the difference would only be a guess. Change the answer that you trust least, "
        "check the labels, or remove a garment that has shrunk or stretched."
      </p>
    </hgroup>
    for area in Area.all {
      if estimate(state.owned, area) is :impossible(clashing) {
        <div class="clash" data-area={area.name}>
          <h3>"{area.title}: no measurement agrees with all of these"</h3>
          for answer in clashing.sorted_by(it => it.garment.place()) key answer.garment.title() {
            <Suspect answer={answer}/>
          }
        </div>
      }
    }
  </section>
}

view Suspect(answer: Answer) {
  (garment, area) = (answer.garment, answer.area)

  <div class="suspect">
    <Thumbnail of={garment.style}/>
    <div>
      <div class="titled"><h4>{garment.title()}</h4><GarmentTools garment={garment}/></div>
      <div class="feels">
        for i, feel in words.choices key i {
          word = words.answer(area, feel)
          <button
            class="plain tag"
            data-feel={feel?.name}
            aria-label="{garment.title()}, {words.part(area)}: {word}"
            aria-pressed={feel == answer.feel}
            on.click={correct(Answer { ..answer, feel })}
          >
            {words.capitalized(word)}
          </button>
        }
      </div>
    </div>
    <div class="implied">
      <p>"So you'd measure " <strong>{state.unit.range(implied_by(answer))}</strong></p>
      <Tape area={area} range={implied_by(answer)}/>
    </div>
  </div>
}

fn correct(answer: Answer) {
  state.tell(answer)
  if estimate(state.owned, answer.area) is not :impossible(_) {
    toasts.show("Your answers about the {words.part(answer.area)} agree now.", kind: :success)
  }
}
