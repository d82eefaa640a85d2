// Lets her see any size of the new garment on the figure.
import widgets/tabs
import ../advice { is_ruled_out }
import ../catalog { Garment, LabelSize, Style }
import ../state
import ./fit_drawing { FitDrawing }

// Give this a key that changes with its parameters, so that it goes back to the recommended size.
pub view Mirror(of: Style, recommended: Garment?) {
  var shown: LabelSize = recommended?.size else :m
  length = recommended?.length else :regular

  <div class="mirror">
    <tabs.Tabs
      id="sizes"
      aria-label="Size to show"
      items={LabelSize.all}
      selected={@shown}
      on.select={@shown = value}
    >
      view label(size) { <SizeName garment={Garment { style: of, size }}/> }
    </tabs.Tabs>
    <tabs.Panel id="sizes">
      <FitDrawing garment={Garment { style: of, size: @shown, length }}/>
    </tabs.Panel>
  </div>
}

pub view SizeName(garment: Garment) {
  if is_ruled_out(state.owned, garment) {
    <s>{garment.size.title}</s>
    <span class="sr-only">", too tight"</span>
  } else if garment.size == state.recommended?.size {
    <b>{garment.size.title}</b>
    <span class="sr-only">", recommended"</span>
  } else {
    {garment.size.title}
  }
}
