// Lets her see any size and length of the new garment on the figure.
import widgets/tabs
import ../catalog { Garment, LabelSize, Length, Style }
import ../forecast { is_ruled_out }
import ../state
import ./fit_drawing { FitDrawing }

// Give this a key that changes with `of` and `recommended`, so that it goes back to that size.
pub view Mirror(of: Style, recommended: Garment?, length: Length, on.choose_length: Length) {
  var shown: LabelSize = recommended?.size else :m

  <div class="mirror">
    if of.has_lengths() {
      <div class="segmented" role="group" aria-label="Length to show">
        for choice in Length.all {
          <button aria-pressed={choice == length} on.click={on.choose_length(choice)}>
            <Marked text={choice.title} is_recommended={choice == recommended?.length}/>
          </button>
        }
      </div>
    }
    <tabs.Tabs
      id="sizes"
      aria-label="Size to show"
      items={LabelSize.all}
      selected={@shown}
      on.select={@shown = value}
    >
      view label(size) {
        <Marked
          text={size.title}
          is_recommended={size == recommended?.size}
          is_too_tight={is_ruled_out(state.owned, Garment { style: of, size })}
        />
      }
    </tabs.Tabs>
    <tabs.Panel id="sizes">
      <FitDrawing garment={Garment { style: of, size: @shown, length }}/>
    </tabs.Panel>
  </div>
}

pub view Marked(text: Str, is_recommended: Bool, is_too_tight: Bool = false) {
  if is_too_tight {
    <s>{text}</s>
    <span class="sr-only">", too tight"</span>
  } else if is_recommended {
    <b>{text}</b>
    <span class="sr-only">", recommended"</span>
  } else {
    {text}
  }
}
