// Shows her, as she answers, what the answer says and why.
import ../body { Area }
import ../catalog { Garment }
import ../estimate { clash, implied_by }
import ../state
import ../words
import ./measurements { Measurement }

pub view Reasoning(garment: Garment, area: Area) {
  <div class="reasoning">
    <p role="status">
      {words.describe_cut(garment.cut(area), area, state.unit)}
      if state.owned.answer(garment, area) is some(answer) and answer.feel is not none {
        " " <strong>"So you measure {state.unit.range(implied_by(answer))}."</strong>
        if state.owned.answers.any(other => clash(answer, other)) {
          <span class="danger">
            " That disagrees with another answer. You can compare them when you finish."
          </span>
        }
      }
    </p>
    <Measurement area={area}/>
  </div>
}
