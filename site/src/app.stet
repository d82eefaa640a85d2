import widgets/toasts
import widgets/tooltips
import ./state
import ./units { Unit }
import ./views/clashes { Clashes }
import ./views/closet { Closet }
import ./views/interview { Interview }
import ./views/measurements { Measurements }
import ./views/shop { Shop }

// No handler saves anything of its own, where a removed garment could linger.
claim never uses Storage.set except [state.update, state.want, state.measure_in, state.prefer]

view Page() {
  <div class="page">
    <header class="masthead">
      <hgroup>
        <h1>"My Size " <em>"Without a Tape"</em></h1>
        <p>"Your clothes have already measured you. Say how they fit, and see what size to buy."</p>
      </hgroup>
      <UnitSwitch/>
    </header>
    <main tabindex="-1">
      <Clashes/>
      <div class="about-her">
        <Closet/>
        <Measurements/>
      </div>
      <Shop/>
    </main>
    <footer class="muted">
      "The brands and clothes are made up. Your answers stay in this browser."
    </footer>
    <Interview/>
    // Toasts float above a dialog, and a phone has no room for both.
    if not interview.is_open { <toasts.ToastList/> }
    <tooltips.Tooltips/>
  </div>
}

view UnitSwitch() {
  <div class="segmented" role="group" aria-label="Units">
    for unit in Unit.all {
      <button aria-pressed={unit == state.unit} on.click={state.measure_in(unit)}>
        {unit.name}
      </button>
    }
  </div>
}
