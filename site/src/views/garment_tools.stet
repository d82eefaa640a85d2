// The buttons that go beside a garment that she owns.
import icons { Icon }
import ../catalog { Garment }
import ../state
import ./interview

pub view GarmentTools(garment: Garment) {
  <span class="tools">
    <button
      class="ghost icon small"
      aria-label="Change the size of the {garment.title()}"
      data-tip="Change size"
      on.click={interview.ask_label_again(garment)}
    >
      <Icon name={icons.tag}/>
    </button>
    <button
      class="ghost icon small"
      aria-label="Remove the {garment.title()}"
      data-tip="Remove"
      on.click={state.remove(garment)}
    >
      <Icon name={icons.x}/>
    </button>
  </span>
}
