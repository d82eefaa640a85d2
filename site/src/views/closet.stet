// The list of the clothes that she has described.
import icons { Icon }
import ../catalog { Garment }
import ../state
import ../words
import ./garment_tools { GarmentTools }
import ./interview
import ./pictures { Thumbnail }

pub view Closet() {
  garments = state.owned.garments()

  <section class="panel" aria-labelledby="closet-title" tabindex="-1">
    <h2 id="closet-title"><span class="step">"1"</span>"Clothes you own"</h2>
    if state.is_example {
      <p class="alert">"This is an example. Change any answer to see what it does."</p>
    } else if state.is_unreadable {
      <p class="alert warning">"The answers that were saved here couldn't be read."</p>
    }
    if garments.is_empty() {
      <p>
        "Does one shirt pull at the chest? Is another long in the sleeve? That's all it takes. "
        "Two or three garments are usually enough."
      </p>
    } else {
      <ul>
        for garment in garments key garment.title() { <Owned garment={garment}/> }
      </ul>
    }
    <div class="row">
      if state.is_example {
        <button class="primary" on.click={use_her_own()}>"Use my own clothes"</button>
      } else {
        <button class="primary" on.click={interview.start()}>
          <Icon name={icons.plus}/>"Add a garment"
        </button>
        if garments.is_empty() {
          <button on.click={state.show_example()}>"See an example"</button>
        }
      }
    </div>
  </section>
}

fn use_her_own() {
  state.show_her_own()
  interview.start()
}

view Owned(garment: Garment) {
  <li class="owned">
    <Thumbnail of={garment.style}/>
    <div>
      <div class="titled"><h3>{garment.title()}</h3><GarmentTools garment={garment}/></div>
      <div class="answers">
        for area in garment.style.areas() {
          given = state.owned.answer(garment, area)
          part = words.capitalized(words.part(area))
          text = if given is some(answer) {
            "{part} {words.answer(area, answer.feel)}"
          } else {
            "{part}?"
          }
          <button
            class="plain tag"
            class.unasked={given is none}
            data-feel={given?.feel?.name}
            aria-label="{garment.title()}: {text}"
            on.click={interview.ask(garment, area)}
          >
            {text}
          </button>
        }
      </div>
    </div>
  </li>
}
