// The new garment: the rail that it's picked from, and the size to buy.
import ../catalog { Length, Style }
import ../next_question { next_question }
import ../preference { Preference }
import ../state
import ../verdict { verdict }
import ../words
import ./interview
import ./mirror { Mirror }
import ./pictures { Thumbnail }
import ./size_chart { SizeChart }

pub view Shop() {
  // The drawing and the chart show the same length.
  var chosen: Length? = none
  live length = if state.wanted.has_lengths() {
    @chosen else state.recommended?.length else :regular
  } else {
    Length.regular
  }

  task forget_her_choice {
    restart on state.wanted, state.recommended

    @chosen = none
  }

  <section class="panel shop" aria-labelledby="shop-title">
    <h2 id="shop-title"><span class="step">"3"</span>"Try on something new"</h2>
    <Rail/>
    <div class="fitting-room">
      <div class="advice">
        <hgroup>
          <h3>{state.wanted.title}</h3>
          <p>"{state.wanted.blurb} {state.wanted.brand.title} {state.wanted.brand.habit}."</p>
        </hgroup>
        <PreferenceSwitch/>
        <Recommendation/>
        <ToBeSurer/>
      </div>
      <Mirror
        key={(state.wanted, state.recommended)}
        of={state.wanted}
        recommended={state.recommended}
        length={@length}
        on.choose_length={@chosen = value}
      />
    </div>
    <SizeChart key={state.wanted} of={state.wanted} length={@length}/>
  </section>
}

view Rail() {
  <div class="rail" role="group" aria-label="The new garment">
    for style in Style.all {
      <button
        class="plain tile"
        aria-label="Try on the {style.title}"
        aria-pressed={style == state.wanted}
        on.click={state.want(style)}
      >
        <Thumbnail of={style}/>
        {style.title}
      </button>
    }
  </div>
}

view PreferenceSwitch() {
  <div class="preference">
    <h4 id="preference-title">"How do you like it to fit?"</h4>
    <div class="segmented" role="group" aria-labelledby="preference-title">
      for choice in Preference.all {
        <button aria-pressed={choice == state.preference} on.click={state.prefer(choice)}>
          {choice.title}
        </button>
      }
    </div>
  </div>
}

view Recommendation() {
  said = verdict(state.owned, state.wanted, state.advice, state.preference, state.unit)

  <div class="verdict" role="status">
    <div class="headline">
      <span class="swing-tag" class.blank={state.recommended is none} aria-hidden="true">
        {state.recommended?.size.title else "?"}
        if state.recommended is some(garment) and garment.length != :regular {
          " " <small>{garment.length.title}</small>
        }
      </span>
      <strong>{said.headline}</strong>
    </div>
    for note in said.notes { <p>{note}</p> }
  </div>
  if state.advice == :correct_answers {
    <div><button on.click={Window.focus("clashes")}>"Compare those answers"</button></div>
  }
}

view ToBeSurer() {
  wanted = state.recommended else return
  next = next_question(state.owned, wanted) else return
  part = words.part(next.area)

  <div class="surer">
    <h4>"To be surer of the {part}"</h4>
    if next.about is some(garment) {
      <p>"Say how your {garment.title()} fits there."</p>
      <button on.click={interview.ask(garment, next.area)}>"Answer that"</button>
    } else {
      <p>
        "Add something else that covers the {part}."
        if not next.area.is_length { " A close cut with little stretch tells the most." }
      </p>
      if not state.is_example {
        <button on.click={interview.start()}>"Add another"</button>
      }
    }
  </div>
}
