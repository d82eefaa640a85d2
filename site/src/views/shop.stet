// The new garment: the rail that it's picked from, and how it will fit.
import ../catalog { Style }
import ../state
import ./pictures { Mannequin, Thumbnail }

pub view Shop() {
  <section class="panel shop" aria-labelledby="shop-title">
    <h2 id="shop-title"><span class="step">"3"</span>"Try on something new"</h2>
    <div class="rail" role="group" aria-label="The new garment">
      for style in Style.all {
        <button
          class="plain tile"
          aria-label="Try on the {style.title}"
          aria-pressed={style == state.wanted}
          on.click={state.want(style)}
        >
          <Thumbnail of={style}/>
          {style.title}
        </button>
      }
    </div>
    <svg viewBox="-230 0 460 552" height="480" role="img" aria-label={state.wanted.title}>
      <Mannequin wearing={state.wanted}/>
    </svg>
  </section>
}
